// Why no peak that's dropped could have been an arrival.
part of arrivals

spec fn is_recent(recent: [List<F32>], seat: Int, sample: Int, pressure: F32) -> Bool {
  recent.size > 0
    and sample >= 0
    and 0 <= seat < recent[sample % recent.size].size
    and identical(recent[sample % recent.size][seat], pressure)
}

// Whether the ring has the end of each recording.
spec fn has_latest(recent: [List<F32>], recordings: [List<F32>], heard: Int) -> Bool {
  (every row in recent { row.size == recordings.size }) and every seat, recording in recordings {
    recording.size == heard and every at in max(heard - recent.size, 0)..heard {
      is_recent(recent, seat, at, recording[at])
    }
  }
}

proof fn ring_moves_on(
  was: [List<F32>],
  recent: [List<F32>],
  earlier: [List<F32>],
  recordings: [List<F32>],
  heard: Int,
  pressures: [F32],
) {
  require has_latest(was, earlier, heard),
    heard >= 0,
    recent.size == was.size,
    recent.size > 0,
    pressures.size == earlier.size,
    recordings.size == earlier.size
  require every slot, row in recent {
    identical(row, if slot == heard % recent.size { pressures } else { was[slot] })
  }

  require every seat, recording in recordings {
    identical(recording, earlier[seat] + [pressures[seat]])
  }

  claim has_latest(recent, recordings, heard + 1)
}

// Whether the list has each peak before `judged` that's within 60 dB of the loudest, which it has
// too.
spec fn is_shortlist_before(
  peaks: [Peak],
  loudest: F32,
  recording: [F32],
  reach: Int,
  judged: Int,
) -> Bool {
  opaque

  are_in_time_order(peaks)
    and (every peak in peaks {
      peak.is_in(recording, reach) and peak.sample < judged and peak.pressure.abs() <= loudest
    })
    and (loudest == 0.0 or any peak in peaks { identical(peak.pressure.abs(), loudest) })
    and every at in 0..min(judged, recording.size) {
      not is_peak_of(recording, reach, at)
        or (any peak in peaks { peak.sample == at })
        or not is_audible(recording[at], loudest)
    }
}

// The same, for every sample that can be judged.
spec fn is_shortlist(peaks: [Peak], loudest: F32, recording: [F32], reach: Int) -> Bool {
  is_shortlist_before(peaks, loudest, recording, reach, recording.size - reach)
}

// One more sample changes no judgment that has been made.
proof fn shortlist_is_kept(
  peaks: [Peak],
  loudest: F32,
  earlier: [F32],
  recording: [F32],
  reach: Int,
) {
  require is_shortlist(peaks, loudest, earlier, reach),
    reach >= 0,
    recording.size == earlier.size + 1,
    identical(recording[..earlier.size], earlier)

  spec judged = earlier.size - reach
  claim is_shortlist_before(peaks, loudest, recording, reach, judged)
}

pub proof fn widening_keeps_order(low: F32, high: F32) {
  require 0.0 <= low <= high
  claim F64(low) <= F64(high)

  if high <= F32.max_value() { prove F64(low) <= F64(high) }
}

proof fn audible_is_not_drowned(pressure: F32, other: Peak, loudest: F32) {
  require is_audible(pressure, loudest), other.pressure.abs() <= loudest
  claim not other.drowns(pressure.abs())

  widening_keeps_order(other.pressure.abs(), loudest)
}

proof fn loudest_is_audible(pressure: F32) {
  require pressure.abs() > 0.0
  claim is_audible(pressure, pressure.abs())
}

proof fn inaudible_is_drowned(pressure: F32, loudest: F32) {
  require pressure.abs() > 0.0, loudest >= 0.0, not is_audible(pressure, loudest)
  claim loudest != 0.0, 1000.0 * F64(pressure.abs()) < F64(loudest)
}

proof fn audible_are_arrivals(
  kept: [Peak],
  all: [Peak],
  loudest: F32,
  recording: [F32],
  reach: Size,
) {
  require is_shortlist(all, loudest, recording, reach), are_in_time_order(kept)
  require every peak in kept {
    is_audible(peak.pressure, loudest) and any other in all { identical(other, peak) }
  }

  require every peak in all {
    not is_audible(peak.pressure, loudest) or any other in kept { identical(other, peak) }
  }

  claim are_arrivals(kept, recording, reach)

  prove every peak in kept {
    every other in kept { not other.drowns(peak.pressure.abs()) }
  } by {
    audible_is_not_drowned(peak.pressure, other, loudest)
  }

  prove every peak in all { is_audible(peak.pressure, peak.pressure.abs()) } by {
    loudest_is_audible(peak.pressure)
  }

  prove loudest == 0.0 or any peak in kept { identical(peak.pressure.abs(), loudest) }
  prove every at in 0..recording.size {
    if is_peak_of(recording, reach, at) and not is_audible(recording[at], loudest) {
      any peak in kept { peak.drowns(recording[at].abs()) }
    }
  } by {
    inaudible_is_drowned(recording[at], loudest)
  }
}

// Whether none is silent, and no two are at the same sample.
spec fn are_distinct(peaks: [Peak]) -> Bool {
  (every peak in peaks { peak.pressure.abs() > 0.0 }) and every j in 0..peaks.size {
    every i in 0..j { peaks[i].sample != peaks[j].sample }
  }
}

// Whether `kept` are the `count` of `all` that beat the rest, in any order.
spec fn are_highest(kept: [Peak], all: [Peak], count: Int) -> Bool {
  kept.size == min(count, all.size)
    and are_distinct(kept)
    and (every peak in kept {
      any other in all { identical(other, peak) }
    })
    and every peak in all {
      (any other in kept { other.sample == peak.sample })
        or (kept.size == count
          and every other in kept { other.beats(peak.pressure.abs(), peak.sample) })
    }
}

proof fn louder_drowns_too(loud: Peak, louder: Peak, height: F32) {
  require loud.pressure.abs() <= louder.pressure.abs()
  claim if loud.drowns(height) { louder.drowns(height) }

  widening_keeps_order(loud.pressure.abs(), louder.pressure.abs())
}

// What a dropped arrival drowns, those that beat it drown too.
proof fn highest_are_strongest(
  kept: [Peak],
  all: [Peak],
  recording: [F32],
  reach: Size,
  count: Size,
) {
  require are_arrivals(all, recording, reach), are_highest(kept, all, count)
  require every at in 1..kept.size { kept[at - 1].sample < kept[at].sample }
  claim are_strongest(kept, recording, reach, count)

  prove every loud in all {
    every height: F32 {
      if count > 0 and loud.drowns(height) {
        any peak in kept { peak.drowns(height) }
      }
    }
  } by {
    if not (any peak in kept { peak.sample == loud.sample }) {
      louder_drowns_too(loud, kept[0], height)
    }
  }
}
