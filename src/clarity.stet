// Adds up a seat's early and late energy as the samples come, without keeping the recording.
//
// The first sound isn't known until the end, since a loud echo can leave it too weak to count. But
// it's always a peak that's higher than every sample before it, and a seat has few of those. So
// each has its own two sums. Subtracting early from the total would lose a faint late sum.
import ./arrivals { Peak }

// The sum of the squares, in time order.
spec fn energy_of(samples: [F32]) -> F64 {
  last = samples.last() else return 0.0
  energy_of(samples[..samples.size - 1]) + F64(last) * F64(last)
}

// The plain rule, where `mark` is the last early sample.
pub spec fn clarity_of(recording: [F32], mark: Int) -> F64? {
  cut = (mark + 1).clamp(0, recording.size)
  (early, late) = (energy_of(recording[..cut]), energy_of(recording[cut..]))
  tail = energy_of(recording[recording.size - recording.size.ceil_div(10)..])
  if late > 0.0 and 100.0 * tail <= late { 10.0 * (early / late).log10() } else { none }
}

// How the energy divides if this turns out to be the first sound.
data Split { first: Peak, early: F64, late: F64 }

pub type Energy {
  pub readonly steps: Size,
  pub readonly reach: Size,
  pub readonly window: Size,
  heard: Size = 0,
  highest: F32 = 0.0,
  total: F64 = 0.0,
  tail: F64 = 0.0,  // What has come in the last tenth of the steps.
  splits: List<Split> = [],
}

// A peak is the largest sample within `reach` of it. The `window` steps after the first sound are
// early.
pub fn Energy.new(steps: Size, reach: Size, window: Size) -> Energy {
  Energy { steps, reach, window }
}

pub fn Energy.hear(edit self, pressure: F32) {
  sample = @heard
  if pressure.abs() > @highest {
    // If the last one is within reach, it was only on the way up to a peak.
    if @splits.last() is some(last) and sample - last.first.sample <= @reach { _ = @splits.pop() }
    @splits.push(Split { first: Peak { sample, pressure }, early: @total, late: 0.0 })
    @highest = pressure.abs()
  }

  square = F64(pressure) * F64(pressure)
  @total += square
  if sample >= 9 * @steps / 10 { @tail += square }
  for edit split in @splits {
    if sample - split.first.sample <= @window {
      split.early += square
    } else {
      split.late += square
    }
  }

  @heard += 1
}

// The clarity in decibels, once every step has been heard. It's none if the run was too short to
// tell.
pub fn Energy.clarity(self, first: Peak) -> F64? {
  require @heard == @steps

  split = @splits.first_where(split => split.first.sample == first.sample)
    else panic("the first sound is higher than all before it")
  if split.late > 0.0 and 100.0 * @tail <= split.late {
    10.0 * (split.early / split.late).log10()
  } else {
    none
  }
}
