// Picks out each seat's strongest arrivals as the samples come, without keeping the recordings.
part proofs/arrivals

pub data Peak { sample: Int, pressure: F32 }

// The plain rule. A peak isn't silent, and is the largest sample within `reach` of it, or the first
// of the largest. One that's too near the end to tell isn't a peak.
spec fn is_peak_of(recording: [F32], reach: Int, at: Int) -> Bool {
  opaque

  0 <= at
    and 0 <= reach
    and at + reach < recording.size
    and recording[at].abs() > 0.0
    and (every later in at + 1..at + reach + 1 {
      not (recording[later].abs() > recording[at].abs())
    })
    and every earlier in max(at - reach, 0)..at {
      not (recording[earlier].abs() >= recording[at].abs())
    }
}

// Whether it's preferred to a peak of this height at this sample.
spec fn Peak.beats(self, height: F32, sample: Int) -> Bool {
  @pressure.abs() > height or (@pressure.abs() == height and @sample < sample)
}

// Whether a peak of this height is more than 60 dB below it. The product is exact in 64 bits.
spec fn Peak.drowns(self, height: F32) -> Bool { 1000.0 * F64(height) < F64(@pressure.abs()) }

spec fn Peak.is_in(self, recording: [F32], reach: Int) -> Bool {
  0 <= @sample < recording.size
    and is_peak_of(recording, reach, @sample)
    and identical(@pressure, recording[@sample])
}

// Whether they're the `count` strongest of the recording's peaks that are within 60 dB of its very
// strongest, or all of those if there are fewer, in time order.
pub spec fn are_strongest(chosen: [Peak], recording: [F32], reach: Int, count: Int) -> Bool {
  chosen.size <= count
    and (every peak in chosen { peak.is_in(recording, reach) })
    and (every peak in chosen {
      every other in chosen { not other.drowns(peak.pressure.abs()) }
    })
    and (every at in 1..chosen.size { chosen[at - 1].sample < chosen[at].sample })
    and every at in 0..recording.size {
      not is_peak_of(recording, reach, at)
        or (any peak in chosen { peak.sample == at })
        or (any peak in chosen { peak.drowns(recording[at].abs()) })
        or (chosen.size == count and every peak in chosen { peak.beats(recording[at].abs(), at) })
    }
}

pub type Listener {
  pub readonly reach: Size,
  pub readonly count: Size,
  steps: Size,
  heard: Size = 0,
  recent: List<List<F32>>,  // The latest steps' samples, in a ring.
  peaks: List<List<Peak>>,  // For each seat, those that may be among its strongest.
  to_beat: List<F32>,  // For each seat, the height that a later peak has to exceed.
  pub readonly recordings: ProofOnly<List<List<F32>>>,  // All that each seat has heard.
}
  claim @heard <= @steps, @recent.size == min(2 * @reach + 1, @steps)
  claim @peaks.size == @recordings.size, @to_beat.size == @recordings.size
  claim has_latest(@recent, @recordings, @heard)
  claim every seat, recording in @recordings {
    is_shortlist(@peaks[seat], @to_beat[seat], recording, @reach, @count)
  }

// It keeps the `count` highest peaks, each of which is the largest sample within `reach` of it.
pub fn Listener.new(seats: Size, steps: Size, reach: Size, count: Size) -> Listener {
  claim result.reach == reach, result.count == count
  claim result.recordings.size == seats,
    every recording in result.recordings { recording.is_empty() }

  Listener {
    reach,
    count,
    steps,
    recent: List.filled(min(2 * reach + 1, steps), List.filled(seats, F32(0))),
    peaks: List.filled(seats, List<Peak>()),
    to_beat: List.filled(seats, F32(0)),
    recordings: proof_only(range_list(0, seats).map(_ => List<F32>())),
  }
}

fn height(recent: [List<F32>], seat: Int, sample: Int) -> F32 {
  recent[sample % recent.size][seat].abs()
}

// Whether this sample is the largest within reach of it, or the first of the largest.
fn is_peak(
  recent: [List<F32>],
  recording: ProofOnly<List<F32>>,
  seat: Int,
  sample: Int,
  reach: Size,
) -> Bool {
  proved require 0 <= sample, recording.size == sample + reach + 1, recording[sample].abs() > 0.0
  proved require every at in max(sample - reach, 0)..recording.size {
    is_recent(recent, seat, at, recording[at])
  }

  claim result == is_peak_of(recording, reach, sample)

  own = height(recent, seat, sample)
  for distance in 1..reach + 1 {
    if height(recent, seat, sample + distance) > own { return false }

    if distance <= sample and height(recent, seat, sample - distance) >= own { return false }
  }

  true
}

// Leaves the `count` highest, in order of height. Of two that are equally high, the earlier is
// preferred.
fn keep_highest(edit peaks: List<Peak>, count: Size) {
  proved require are_distinct(peaks)
  claim are_highest(peaks, old peaks, count)

  peaks.sort_by(peak => (-peak.pressure.abs(), peak.sample))
  prove are_distinct(peaks)
  prove is_ranked(peaks)
  prove every height: F32 {
    every sample: Int {
      not is_outranked(old peaks, count, height, sample)
        or is_outranked(peaks, count, height, sample)
    }
  } by {
    sorting_keeps_the_lead(old peaks, peaks, count, height, sample)
  }

  peaks.truncate(count)
}

// Adds a peak to a seat's list, and drops the weakest once it's half as long again as it need be.
fn add_peak(
  edit peaks: List<Peak>,
  edit to_beat: F32,
  peak: Peak,
  count: Size,
  recording: ProofOnly<List<F32>>,
  reach: ProofOnly<Size>,
) {
  proved require peak.is_in(recording, reach),
    recording.size == peak.sample + reach + 1,
    peak.sample < 1 << 57
  proved require is_shortlist_before(peaks, to_beat, recording, reach, count, peak.sample)
  claim is_shortlist(peaks, to_beat, recording, reach, count)

  spec judged = peak.sample + 1
  peaks.push(peak)
  if peaks.size > count + count / 2 {
    spec all = peaks
    keep_highest(edit peaks, count)
    if peaks.last() is some(weakest) { to_beat = weakest.pressure.abs() }
    proof weakest_are_dropped(all, peaks, old to_beat, to_beat, recording, reach, count, judged)
  }
}

// Takes the next step's sample at each seat.
//
// A sample is only judged once those within reach of it have come. So the last few never are, which
// is right, since they could be the leading edge of a later arrival.
pub fn Listener.hear(edit self, pressures: [F32]) {
  require @heard < @steps, pressures.size == @peaks.size
  claim @reach == old @reach, @count == old @count, @recordings.size == (old @recordings).size
  claim every seat, recording in @recordings {
    identical(recording, (old @recordings)[seat] + [pressures[seat]])
  }

  spec earlier = @recordings
  @recent[@heard % @recent.size].copy_from(pressures)
  @recordings =
    proof_only(range_list(0, pressures.size).map(seat => earlier[seat] + [pressures[seat]]))
  sample = @heard - @reach
  proof ring_moves_on(old @recent, @recent, earlier, @recordings, @heard, pressures)
  @heard += 1
  prove every seat, recording in @recordings {
    is_shortlist_before(@peaks[seat], @to_beat[seat], recording, @reach, @count, sample)
  } by {
    shortlist_is_kept(@peaks[seat], @to_beat[seat], earlier[seat], recording, @reach, @count)
  }

  if sample < 0 { return }

  for seat, pressure in @recent[sample % @recent.size] {
    spec recording = @recordings[seat]
    prove is_recent(@recent, seat, sample, recording[sample])

    if pressure.abs() > @to_beat[seat]
        and is_peak(@recent, proof_only(recording), seat, sample, @reach) {
      add_peak(
        edit @peaks[seat],
        edit @to_beat[seat],
        Peak { sample, pressure },
        @count,
        proof_only(recording),
        proof_only(@reach),
      )
    }
  }
}

// Drops those that are more than 60 dB below the first, since they may be the grid's own ripple.
fn drop_faint(edit ranked: List<Peak>) {
  proved require are_distinct(ranked), is_ranked(ranked)
  claim are_audible(ranked, old ranked)

  strongest = ranked.first() else return
  ranked.retain(peak => 1000.0 * F64(peak.pressure.abs()) >= F64(strongest.pressure.abs()))
  prove every peak in ranked { not strongest.drowns(peak.pressure.abs()) }
  prove not strongest.drowns(strongest.pressure.abs())
  prove every peak in ranked {
    every other in ranked { not other.drowns(peak.pressure.abs()) }
  } by {
    louder_drowns_too(other, strongest, peak.pressure.abs())
  }

  prove every peak in old ranked {
    strongest.drowns(peak.pressure.abs())
      or 1000.0 * F64(peak.pressure.abs()) >= F64(strongest.pressure.abs())
  }

  prove every peak in old ranked {
    strongest.drowns(peak.pressure.abs()) or any other in ranked { identical(other, peak) }
  }
}

// A seat's highest peaks so far, down to a thousandth of the very highest, in time order.
pub fn Listener.strongest(self, seat: Int) -> List<Peak> {
  require 0 <= seat < @peaks.size
  claim are_strongest(result, @recordings[seat], @reach, @count)

  spec recording = @recordings[seat]
  spec judged = recording.size - @reach
  var peaks = copy @peaks[seat]

  keep_highest(edit peaks, @count)
  spec highest = peaks
  proof {
    weakest_are_dropped(
      @peaks[seat],
      peaks,
      @to_beat[seat],
      @to_beat[seat],
      recording,
      @reach,
      @count,
      judged,
    )
  }

  drop_faint(edit peaks)
  peaks.sort_by(peak => peak.sample)
  prove are_distinct(peaks)
  proof audible_are_strongest(peaks, highest, @to_beat[seat], recording, @reach, @count)

  peaks
}
