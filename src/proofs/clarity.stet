// Why the first sound always has a split, and why its sums are those of the whole recording.
part of clarity

spec fn Split.divides(self, recording: [F32], window: Int) -> Bool {
  identical(@early, energy_before(recording, @first + window + 1))
    and identical(@late, energy_from(recording, @first + window + 1))
}

spec fn firsts(splits: [Split]) -> [Int] { splits.map(split => Int(split.first)) }

// Whether it's a peak, or will be unless a larger sample comes within reach.
spec fn may_be_peak(recording: [F32], reach: Int, at: Int) -> Bool {
  opaque

  0 <= at < recording.size
    and recording[at].abs() > 0.0
    and (every later in at + 1..min(at + reach + 1, recording.size) {
      not (recording[later].abs() > recording[at].abs())
    })
    and every earlier in max(at - reach, 0)..at {
      not (recording[earlier].abs() >= recording[at].abs())
    }
}

// Whether these may be peaks, the last is the highest sample, and any other that may be a peak
// comes after one of them that's as high.
spec fn are_candidates(samples: [Int], highest: F32, recording: [F32], reach: Int) -> Bool {
  opaque

  (every at in samples {
    0 <= at < recording.size and may_be_peak(recording, reach, at)
  })
    and (every j in 0..samples.size {
      every i in 0..j { samples[i] + reach < samples[j] }
    })
    and highest == (if samples.last() is some(last) { recording[last].abs() } else { 0.0 })
    and (every pressure in recording { not (pressure.abs() > highest) })
    and every at in 0..recording.size {
      not may_be_peak(recording, reach, at) or any other in samples {
        other <= at and recording[other].abs() >= recording[at].abs()
      }
    }
}

proof fn lower_changes_nothing(
  samples: [Int],
  highest: F32,
  earlier: [F32],
  pressure: F32,
  reach: Size,
) {
  require are_candidates(samples, highest, earlier, reach), not (pressure.abs() > highest)
  claim are_candidates(samples, highest, earlier + [pressure], reach)
}

proof fn higher_is_a_candidate(
  was: [Int],
  samples: [Int],
  highest: F32,
  earlier: [F32],
  pressure: F32,
  reach: Size,
) {
  require are_candidates(was, highest, earlier, reach), pressure.abs() > highest

  spec kept = if was.last() is some(last) and earlier.size - last <= reach {
    was.size - 1
  } else {
    was.size
  }

  require samples == was[..kept] + [earlier.size]

  claim are_candidates(samples, pressure.abs(), earlier + [pressure], reach)
}
