// Why a seat with arrivals has a first sound, and why that's higher than every earlier peak.
part of measures

spec fn is_under_a_tenth(pressure: F32, other: F32) -> Bool {
  not (10.0 * F64(pressure.abs()) >= F64(other.abs()))
}

proof fn strongest_is_strong(pressure: F32) {
  require pressure.abs() > 0.0
  claim not is_under_a_tenth(pressure, pressure)
}

proof fn weak_is_below_strong(weak: F32, strong: F32, loud: Peak) {
  require weak.abs() > 0.0, strong.abs() > 0.0, not is_under_a_tenth(strong, loud.pressure)
  claim if is_under_a_tenth(weak, loud.pressure) or loud.drowns(weak.abs()) {
    weak.abs() < strong.abs()
  }

  if strong.abs() <= weak.abs() {
    arrivals.widening_keeps_order(strong.abs(), weak.abs())
    prove 10.0 * F64(strong.abs()) <= 10.0 * F64(weak.abs())
    if weak.abs() <= F32.max_value() { prove 10.0 * F64(weak.abs()) <= 1000.0 * F64(weak.abs()) }
  }
}

proof fn first_sound_is_highest_yet(first: Peak, heard: [Peak], recording: [F32], reach: Size) {
  require are_arrivals(heard, recording, reach), is_next_strong(first, heard, -1)
  claim is_highest_yet(recording, reach, first.sample)

  prove every at in 0..first.sample {
    every loud in heard {
      if is_peak_of(recording, reach, at)
          and (is_under_a_tenth(recording[at], loud.pressure) or loud.drowns(recording[at].abs())) {
        recording[at].abs() < first.pressure.abs()
      }
    }
  } by {
    weak_is_below_strong(recording[at], first.pressure, loud)
  }
}
