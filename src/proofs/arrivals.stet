// Why no peak that's dropped could have been among the strongest.
part of arrivals

spec fn is_recent(recent: [List<F32>], seat: Int, sample: Int, pressure: F32) -> Bool {
  recent.size > 0
    and sample >= 0
    and 0 <= seat < recent[sample % recent.size].size
    and identical(recent[sample % recent.size][seat], pressure)
}

// Whether the ring has the end of each recording.
spec fn has_latest(recent: [List<F32>], recordings: [List<F32>], heard: Int) -> Bool {
  (every row in recent { row.size == recordings.size }) and every seat, recording in recordings {
    recording.size == heard and every at in max(heard - recent.size, 0)..heard {
      is_recent(recent, seat, at, recording[at])
    }
  }
}

proof fn ring_moves_on(
  was: [List<F32>],
  recent: [List<F32>],
  earlier: [List<F32>],
  recordings: [List<F32>],
  heard: Int,
  pressures: [F32],
) {
  require has_latest(was, earlier, heard),
    heard >= 0,
    recent.size == was.size,
    recent.size > 0,
    pressures.size == earlier.size,
    recordings.size == earlier.size
  require every slot, row in recent {
    identical(row, if slot == heard % recent.size { pressures } else { was[slot] })
  }

  require every seat, recording in recordings {
    identical(recording, earlier[seat] + [pressures[seat]])
  }

  claim has_latest(recent, recordings, heard + 1)
}

// Whether none is silent, and no two are at the same sample.
spec fn are_distinct(peaks: [Peak]) -> Bool {
  (every peak in peaks { peak.pressure.abs() > 0.0 }) and every j in 0..peaks.size {
    every i in 0..j { peaks[i].sample != peaks[j].sample }
  }
}

spec fn is_ranked(peaks: [Peak]) -> Bool {
  every j in 0..peaks.size {
    every i in 0..j { peaks[i].beats(peaks[j].pressure.abs(), peaks[j].sample) }
  }
}

// Whether the first `count` peaks all beat one of this height at this sample.
spec fn is_outranked(peaks: [Peak], count: Int, height: F32, sample: Int) -> Bool {
  peaks.size >= count and every at in 0..count { peaks[at].beats(height, sample) }
}

// Whether the list has each peak before `judged`, or else has `count` that beat it. Those also beat
// any later peak that's no higher than `to_beat`.
spec fn is_shortlist_before(
  peaks: [Peak],
  to_beat: F32,
  recording: [F32],
  reach: Int,
  count: Int,
  judged: Int,
) -> Bool {
  opaque

  are_distinct(peaks)
    and (every peak in peaks { peak.is_in(recording, reach) and peak.sample < judged })
    and to_beat >= 0.0
    and (to_beat == 0.0 or is_outranked(peaks, count, to_beat, judged))
    and every at in 0..min(judged, recording.size) {
      not is_peak_of(recording, reach, at)
        or (any peak in peaks { peak.sample == at })
        or is_outranked(peaks, count, recording[at].abs(), at)
    }
}

// The same, for every sample that can be judged.
spec fn is_shortlist(
  peaks: [Peak],
  to_beat: F32,
  recording: [F32],
  reach: Int,
  count: Int,
) -> Bool {
  is_shortlist_before(peaks, to_beat, recording, reach, count, recording.size - reach)
}

// One more sample changes no judgment that has been made.
proof fn shortlist_is_kept(
  peaks: [Peak],
  to_beat: F32,
  earlier: [F32],
  recording: [F32],
  reach: Int,
  count: Int,
) {
  require is_shortlist(peaks, to_beat, earlier, reach, count),
    reach >= 0,
    recording.size == earlier.size + 1,
    identical(recording[..earlier.size], earlier)

  spec judged = earlier.size - reach
  claim is_shortlist_before(peaks, to_beat, recording, reach, count, judged)
}

// Whether `kept` are the first `count` of `all`, once those are ranked.
spec fn are_highest(kept: [Peak], all: [Peak], count: Int) -> Bool {
  kept.size == min(count, all.size)
    and are_distinct(kept)
    and is_ranked(kept)
    and (every peak in kept {
      any other in all { identical(other, peak) }
    })
    and (every peak in all {
      (any other in kept { other.sample == peak.sample })
        or is_outranked(kept, count, peak.pressure.abs(), peak.sample)
    })
    and every height: F32 {
      every sample: Int {
        not is_outranked(all, count, height, sample) or is_outranked(kept, count, height, sample)
      }
    }
}

proof fn sorting_keeps_the_lead(was: [Peak], ranked: [Peak], count: Int, height: F32, sample: Int) {
  require is_permutation(ranked, was),
    is_ranked(ranked),
    is_outranked(was, count, height, sample),
    count >= 0
  claim is_outranked(ranked, count, height, sample)

  prove was[..count].count(peak => peak.beats(height, sample)) == count
  prove ranked.count(peak => peak.beats(height, sample)) >= count
  prove every at in 0..count { ranked[at].beats(height, sample) } by {
    prove every later in at..ranked.size { not ranked[later].beats(height, sample) }
  }
}

proof fn weakest_are_dropped(
  all: [Peak],
  kept: [Peak],
  was_to_beat: F32,
  to_beat: F32,
  recording: [F32],
  reach: Size,
  count: Size,
  judged: Int,
) {
  require is_shortlist_before(all, was_to_beat, recording, reach, count, judged),
    are_highest(kept, all, count),
    -(1 << 60) < judged < 1 << 60
  require identical(to_beat, was_to_beat)
    or (kept.size == count and count > 0 and identical(to_beat, kept[count - 1].pressure.abs()))
  claim is_shortlist_before(kept, to_beat, recording, reach, count, judged)
}

// Whether `kept` are those of `all` that no other drowns, in any order.
spec fn are_audible(kept: [Peak], all: [Peak]) -> Bool {
  kept.size <= all.size
    and are_distinct(kept)
    and (every peak in kept {
      any other in all { identical(other, peak) }
    })
    and (every peak in kept {
      every other in kept { not other.drowns(peak.pressure.abs()) }
    })
    and (every peak in all {
      any other in kept {
        other.sample == peak.sample or other.drowns(peak.pressure.abs())
      }
    })
    and (kept.size == all.size or any peak in all {
      any other in kept { other.drowns(peak.pressure.abs()) }
    })
}

proof fn louder_drowns_too(loud: Peak, louder: Peak, height: F32) {
  require loud.pressure.abs() <= louder.pressure.abs()
  claim if loud.drowns(height) { louder.drowns(height) }

  (low, high) = (loud.pressure.abs(), louder.pressure.abs())
  if high <= F32.max_value() { prove F64(low) <= F64(high) }
}

proof fn fainter_is_drowned_too(loud: Peak, height: F32, lower: F32) {
  require loud.drowns(height), lower <= height
  claim loud.drowns(lower)
}

// Dropping a faint peak makes no room for another, since any that it beat is fainter still.
proof fn audible_are_strongest(
  kept: [Peak],
  highest: [Peak],
  to_beat: F32,
  recording: [F32],
  reach: Size,
  count: Size,
) {
  require is_shortlist(highest, to_beat, recording, reach, count), highest.size <= count
  require are_audible(kept, highest),
    every at in 1..kept.size { kept[at - 1].sample < kept[at].sample }
  claim are_strongest(kept, recording, reach, count)

  prove every at in 0..recording.size {
    if kept.size < count and is_outranked(highest, count, recording[at].abs(), at) {
      any loud in kept { loud.drowns(recording[at].abs()) }
    }
  } by {
    prove every peak in highest {
      every loud in kept {
        if loud.drowns(peak.pressure.abs()) { loud.drowns(recording[at].abs()) }
      }
    } by {
      fainter_is_drowned_too(loud, peak.pressure.abs(), recording[at].abs())
    }
  }
}
