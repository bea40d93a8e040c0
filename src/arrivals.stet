// Picks out each seat's arrivals as the samples come, without keeping the recordings.
part proofs/arrivals

import ./hall { Hall }

pub data Peak { sample: Int, pressure: F32 }

// An arrival is a peak with nothing larger within this many steps, which is half a period of the
// pulse. That covers the pulse's side lobes, which are 0.39 of a period from its peak.
pub fn reach_in(room: Hall, steps: Size) -> Size {
  half_period = (F64(room.scale.rate) / room.pulse_hertz / 2.0).ceil()
  half_period.to_int_clamped(0, steps)
}

// The plain rule. A peak isn't silent, and is the largest sample within `reach` of it, or the first
// of the largest. One that's too near the end to tell isn't a peak.
pub spec fn is_peak_of(recording: [F32], reach: Int, at: Int) -> Bool {
  opaque

  0 <= at
    and 0 <= reach
    and at + reach < recording.size
    and recording[at].abs() > 0.0
    and (every later in at + 1..at + reach + 1 {
      not (recording[later].abs() > recording[at].abs())
    })
    and every earlier in max(at - reach, 0)..at {
      not (recording[earlier].abs() >= recording[at].abs())
    }
}

// Whether it's preferred to a peak of this height at this sample.
pub spec fn Peak.beats(self, height: F32, sample: Int) -> Bool {
  @pressure.abs() > height or (@pressure.abs() == height and @sample < sample)
}

// Whether a peak of this height is more than 60 dB below it. The product is exact in 64 bits.
pub spec fn Peak.drowns(self, height: F32) -> Bool { 1000.0 * F64(height) < F64(@pressure.abs()) }

spec fn Peak.is_in(self, recording: [F32], reach: Int) -> Bool {
  0 <= @sample < recording.size
    and is_peak_of(recording, reach, @sample)
    and identical(@pressure, recording[@sample])
}

// Whether they're the `count` strongest of the recording's peaks that are within 60 dB of its very
// strongest, or all of those if there are fewer, in time order.
pub spec fn are_strongest(chosen: [Peak], recording: [F32], reach: Int, count: Int) -> Bool {
  chosen.size <= count
    and (every peak in chosen { peak.is_in(recording, reach) })
    and (every peak in chosen {
      every other in chosen { not other.drowns(peak.pressure.abs()) }
    })
    and (every at in 1..chosen.size { chosen[at - 1].sample < chosen[at].sample })
    and every at in 0..recording.size {
      not is_peak_of(recording, reach, at)
        or (any peak in chosen { peak.sample == at })
        or (any peak in chosen { peak.drowns(recording[at].abs()) })
        or (chosen.size == count and every peak in chosen { peak.beats(recording[at].abs(), at) })
    }
}

pub spec fn are_in_time_order(peaks: [Peak]) -> Bool {
  every j in 0..peaks.size {
    every i in 0..j { peaks[i].sample < peaks[j].sample }
  }
}

// Whether they're all of the recording's peaks that are within 60 dB of its strongest, in time
// order.
pub spec fn are_arrivals(peaks: [Peak], recording: [F32], reach: Int) -> Bool {
  are_in_time_order(peaks)
    and (every peak in peaks { peak.is_in(recording, reach) })
    and (every peak in peaks {
      every other in peaks { not other.drowns(peak.pressure.abs()) }
    })
    and every at in 0..recording.size {
      not is_peak_of(recording, reach, at)
        or any peak in peaks { peak.sample == at or peak.drowns(recording[at].abs()) }
    }
}

pub type Listener {
  pub readonly reach: Size,
  steps: Size,
  heard: Size = 0,
  recent: List<List<F32>>,  // The latest steps' samples, in a ring.
  peaks: List<List<Peak>>,  // For each seat, those that no earlier one drowns.
  loudest: List<F32>,  // For each seat, the height of its highest peak.
  pub readonly recordings: ProofOnly<List<List<F32>>>,  // All that each seat has heard.
}
  claim @heard <= @steps, @recent.size == min(2 * @reach + 1, @steps)
  claim @peaks.size == @recordings.size, @loudest.size == @recordings.size
  claim has_latest(@recent, @recordings, @heard)
  claim every seat, recording in @recordings {
    is_shortlist(@peaks[seat], @loudest[seat], recording, @reach)
  }

// It listens for peaks, each of which is the largest sample within `reach` of it.
pub fn Listener.new(seats: Size, steps: Size, reach: Size) -> Listener {
  claim result.reach == reach
  claim result.recordings.size == seats,
    every recording in result.recordings { recording.is_empty() }

  Listener {
    reach,
    steps,
    recent: List.filled(min(2 * reach + 1, steps), List.filled(seats, F32(0))),
    peaks: List.filled(seats, List<Peak>()),
    loudest: List.filled(seats, F32(0)),
    recordings: proof_only(range_list(0, seats).map(_ => List<F32>())),
  }
}

fn height(recent: [List<F32>], seat: Int, sample: Int) -> F32 {
  recent[sample % recent.size][seat].abs()
}

// Whether this sample is the largest within reach of it, or the first of the largest.
fn is_peak(
  recent: [List<F32>],
  recording: ProofOnly<List<F32>>,
  seat: Int,
  sample: Int,
  reach: Size,
) -> Bool {
  proved require 0 <= sample, recording.size == sample + reach + 1, recording[sample].abs() > 0.0
  proved require every at in max(sample - reach, 0)..recording.size {
    is_recent(recent, seat, at, recording[at])
  }

  claim result == is_peak_of(recording, reach, sample)

  own = height(recent, seat, sample)
  for distance in 1..reach + 1 {
    if height(recent, seat, sample + distance) > own { return false }

    if distance <= sample and height(recent, seat, sample - distance) >= own { return false }
  }

  true
}

// What's more than 60 dB below a seat's loudest peak may be the grid's own ripple.
fn is_audible(pressure: F32, loudest: F32) -> Bool { 1000.0 * F64(pressure.abs()) >= F64(loudest) }

fn add_peak(
  edit peaks: List<Peak>,
  edit loudest: F32,
  peak: Peak,
  recording: ProofOnly<List<F32>>,
  reach: ProofOnly<Size>,
) {
  proved require peak.is_in(recording, reach), recording.size == peak.sample + reach + 1
  proved require is_shortlist_before(peaks, loudest, recording, reach, peak.sample)
  claim is_shortlist(peaks, loudest, recording, reach)

  peaks.push(peak)
  if peak.pressure.abs() > loudest { loudest = peak.pressure.abs() }
  prove every pressure in recording {
    if is_audible(pressure, loudest) { is_audible(pressure, old loudest) }
  } by {
    widening_keeps_order(old loudest, loudest)
  }
}

// Takes the next step's sample at each seat.
//
// A sample is only judged once those within reach of it have come. So the last few never are, which
// is right, since they could be the leading edge of a later arrival.
pub fn Listener.hear(edit self, pressures: [F32]) {
  require @heard < @steps, pressures.size == @peaks.size
  claim @reach == old @reach, @recordings.size == (old @recordings).size
  claim every seat, recording in @recordings {
    identical(recording, (old @recordings)[seat] + [pressures[seat]])
  }

  spec earlier = @recordings
  @recent[@heard % @recent.size].copy_from(pressures)
  @recordings =
    proof_only(range_list(0, pressures.size).map(seat => earlier[seat] + [pressures[seat]]))
  sample = @heard - @reach
  proof ring_moves_on(old @recent, @recent, earlier, @recordings, @heard, pressures)
  @heard += 1
  prove every seat, recording in @recordings {
    is_shortlist_before(@peaks[seat], @loudest[seat], recording, @reach, sample)
  } by {
    shortlist_is_kept(@peaks[seat], @loudest[seat], earlier[seat], recording, @reach)
  }

  if sample < 0 { return }

  // Most samples are on a slope, and these two rows rule them out without a search of the ring.
  near = min(@reach, 1)
  previous = @recent[max(sample - near, 0) % @recent.size]
  next = @recent[(sample + near) % @recent.size]

  for seat, pressure in @recent[sample % @recent.size] {
    spec recording = @recordings[seat]
    prove is_recent(@recent, seat, sample, recording[sample])
    prove is_recent(@recent, seat, max(sample - near, 0), recording[max(sample - near, 0)])
    prove is_recent(@recent, seat, sample + near, recording[sample + near])

    own = pressure.abs()
    if (previous[seat].abs() > own) | (next[seat].abs() > own) { continue }

    if own > 0.0
        and is_audible(pressure, @loudest[seat])
        and is_peak(@recent, proof_only(recording), seat, sample, @reach) {
      peak = Peak { sample, pressure }
      add_peak(
        edit @peaks[seat],
        edit @loudest[seat],
        peak,
        proof_only(recording),
        proof_only(@reach),
      )
    }
  }
}

// A seat's peaks so far, down to a thousandth of the highest, in time order.
pub fn Listener.arrivals(self, seat: Int) -> List<Peak> {
  require 0 <= seat < @peaks.size
  claim are_arrivals(result, @recordings[seat], @reach)

  audible = @peaks[seat].filter(peak => is_audible(peak.pressure, @loudest[seat]))
  proof audible_are_arrivals(audible, @peaks[seat], @loudest[seat], @recordings[seat], @reach)
  audible
}

// Leaves the `count` highest, in order of height. Of two that are equally high, the earlier is
// preferred.
fn keep_highest(edit peaks: List<Peak>, count: Size) {
  proved require are_distinct(peaks)
  claim are_highest(peaks, old peaks, count)

  peaks.sort_by(peak => (-peak.pressure.abs(), peak.sample))
  peaks.truncate(count)
}

// The `count` highest of a seat's arrivals, in time order.
pub fn Listener.strongest(self, seat: Int, count: Size) -> List<Peak> {
  require 0 <= seat < @peaks.size
  claim are_strongest(result, @recordings[seat], @reach, count)

  var peaks = @arrivals(seat)
  spec all = peaks
  keep_highest(edit peaks, count)
  peaks.sort_by(peak => peak.sample)
  proof highest_are_strongest(peaks, all, @recordings[seat], @reach, count)
  peaks
}
