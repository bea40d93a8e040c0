// Adds up a seat's early and late energy as the samples come, without keeping the recording.
//
// The first sound isn't known until the end, since a loud echo can leave it too weak to count. But
// it's always a peak that's higher than every sample before it, and a seat has few of those. So
// each has its own two sums. Subtracting early from the total would lose a faint late sum.
part proofs/clarity

import ./arrivals { is_peak_of }

// The sum of the squares, in time order.
spec fn energy_of(samples: [F32]) -> F64 {
  last = samples.last() else return 0.0
  energy_of(samples[..samples.size - 1]) + F64(last) * F64(last)
}

spec fn energy_before(recording: [F32], cut: Int) -> F64 {
  energy_of(recording[..cut.clamp(0, recording.size)])
}

spec fn energy_from(recording: [F32], cut: Int) -> F64 {
  energy_of(recording[cut.clamp(0, recording.size)..])
}

// The plain rule, where `mark` is the last early sample.
pub spec fn clarity_of(recording: [F32], mark: Int) -> F64? {
  (early, late) = (energy_before(recording, mark + 1), energy_from(recording, mark + 1))
  tail = energy_from(recording, recording.size - recording.size.ceil_div(10))
  if late > 0.0 and 100.0 * tail <= late { 10.0 * (early / late).log10() } else { none }
}

// Whether it's a peak that's higher than every earlier peak.
pub spec fn is_highest_yet(recording: [F32], reach: Int, at: Int) -> Bool {
  0 <= at < recording.size and is_peak_of(recording, reach, at) and every earlier in 0..at {
    if is_peak_of(recording, reach, earlier) { recording[earlier].abs() < recording[at].abs() }
  }
}

// How the energy divides if this sample turns out to be the first sound.
data Split { first: Size, early: F64, late: F64 }

fn squared(pressure: F32) -> F64 { F64(pressure) * F64(pressure) }

fn Split.with_sample(self, sample: Size, pressure: F32, window: Size) -> Split {
  if sample - @first <= window {
    Split { ..self, early: @early + squared(pressure) }
  } else {
    Split { ..self, late: @late + squared(pressure) }
  }
}

pub type Energy {
  pub readonly steps: Size,
  pub readonly reach: Size,
  pub readonly window: Size,
  heard: Size = 0,
  highest: F32 = 0.0,
  total: F64 = 0.0,
  tail: F64 = 0.0,  // What has come in the last tenth of the steps.
  splits: List<Split> = [],
  pub readonly recording: ProofOnly<List<F32>> = proof_only([]),
}
  claim @heard == @recording.size, identical(@total, energy_of(@recording))
  claim identical(@tail, energy_from(@recording, 9 * @steps / 10))
  claim every split in @splits { split.divides(@recording, @window) }
  claim are_candidates(firsts(@splits), @highest, @recording, @reach)

// A peak is the largest sample within `reach` of it. The `window` steps after the first sound are
// early.
pub fn Energy.new(steps: Size, reach: Size, window: Size) -> Energy {
  claim result.steps == steps, result.reach == reach, result.window == window
  claim result.recording.is_empty()

  Energy { steps, reach, window }
}

fn add_to_each(
  edit splits: [Split],
  sample: Size,
  pressure: F32,
  window: Size,
  earlier: ProofOnly<List<F32>>,
) {
  proved require earlier.size == sample, every split in splits { split.divides(earlier, window) }
  claim firsts(splits) == firsts(old splits)
  claim every split in splits { split.divides(earlier + [pressure], window) }

  for edit split in splits { split = split.with_sample(sample, pressure, window) }
}

pub fn Energy.hear(edit self, pressure: F32) {
  claim @steps == old @steps, @reach == old @reach, @window == old @window
  claim identical(@recording, old @recording + [pressure])

  sample = @heard
  spec earlier = @recording
  @recording = proof_only(earlier + [pressure])
  if pressure.abs() > @highest {
    // If the last one is within reach, it was only on the way up to a peak.
    if @splits.last() is some(last) and sample - last.first <= @reach { _ = @splits.pop() }
    @splits.push(Split { first: sample, early: @total, late: 0.0 })
    @highest = pressure.abs()
    proof higher_is_a_candidate(
      firsts(old @splits),
      firsts(@splits),
      old @highest,
      earlier,
      pressure,
      @reach,
    )
  } else {
    proof lower_changes_nothing(firsts(@splits), @highest, earlier, pressure, @reach)
  }

  @total += squared(pressure)
  if sample >= 9 * @steps / 10 { @tail += squared(pressure) }
  add_to_each(edit @splits, sample, pressure, @window, proof_only(earlier))
  @heard += 1
}

// The clarity in decibels, once every step has been heard. It's none if the run was too short to
// tell.
pub fn Energy.clarity(self, first: Int) -> F64? {
  require @heard == @steps
  proved require is_highest_yet(@recording, @reach, first)
  claim identical(result, clarity_of(@recording, first + @window))

  // So the search can't fail.
  prove firsts(@splits).has(first)

  split = @splits.first_where(split => split.first == first)
    else panic("the first sound is higher than all before it")
  if split.late > 0.0 and 100.0 * @tail <= split.late {
    10.0 * (split.early / split.late).log10()
  } else {
    none
  }
}
