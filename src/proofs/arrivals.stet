// Why no peak that's dropped could have been an arrival.
part of arrivals

spec fn is_recent(recent: [List<F32>], seat: Int, sample: Int, pressure: F32) -> Bool {
  recent.size > 0
    and sample >= 0
    and 0 <= seat < recent[sample % recent.size].size
    and identical(recent[sample % recent.size][seat], pressure)
}

// Whether the ring has the end of each recording.
spec fn has_latest(recent: [List<F32>], recordings: [List<F32>], heard: Int) -> Bool {
  (every row in recent { row.size == recordings.size }) and every seat, recording in recordings {
    recording.size == heard and every at in max(heard - recent.size, 0)..heard {
      is_recent(recent, seat, at, recording[at])
    }
  }
}

proof fn ring_moves_on(
  was: [List<F32>],
  recent: [List<F32>],
  earlier: [List<F32>],
  recordings: [List<F32>],
  heard: Int,
  pressures: [F32],
) {
  require has_latest(was, earlier, heard),
    heard >= 0,
    recent.size == was.size,
    recent.size > 0,
    pressures.size == earlier.size,
    recordings.size == earlier.size
  require every slot, row in recent {
    identical(row, if slot == heard % recent.size { pressures } else { was[slot] })
  }

  require every seat, recording in recordings {
    identical(recording, earlier[seat] + [pressures[seat]])
  }

  claim has_latest(recent, recordings, heard + 1)
}

// Whether the list has each peak before `judged` that's within 60 dB of the loudest, which it has
// too.
spec fn is_shortlist_before(
  peaks: [Peak],
  loudest: F32,
  recording: [F32],
  reach: Int,
  judged: Int,
) -> Bool {
  opaque

  are_in_time_order(peaks)
    and (every peak in peaks {
      peak.is_in(recording, reach) and peak.sample < judged and peak.pressure.abs() <= loudest
    })
    and (loudest == 0.0 or any peak in peaks { identical(peak.pressure.abs(), loudest) })
    and every at in 0..min(judged, recording.size) {
      not is_peak_of(recording, reach, at)
        or (any peak in peaks { peak.sample == at })
        or not is_audible(recording[at], loudest)
    }
}

// The same, for every sample that can be judged.
spec fn is_shortlist(peaks: [Peak], loudest: F32, recording: [F32], reach: Int) -> Bool {
  is_shortlist_before(peaks, loudest, recording, reach, recording.size - reach)
}

// One more sample changes no judgment that has been made.
proof fn shortlist_is_kept(
  peaks: [Peak],
  loudest: F32,
  earlier: [F32],
  recording: [F32],
  reach: Int,
) {
  require is_shortlist(peaks, loudest, earlier, reach),
    reach >= 0,
    recording.size == earlier.size + 1,
    identical(recording[..earlier.size], earlier)

  spec judged = earlier.size - reach
  claim is_shortlist_before(peaks, loudest, recording, reach, judged)
}
