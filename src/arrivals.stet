// Picks out each seat's strongest arrivals as the samples come, without keeping the recordings.

pub data Peak { sample: Int, pressure: F32 }

pub type Listener {
  reach: Size,
  count: Size,
  heard: Size = 0,
  recent: List<List<F32>>,  // The latest steps' samples, in a ring.
  peaks: List<List<Peak>>,  // For each seat, those that may be among its strongest.
  to_beat: List<F32>,       // For each seat, the height that a later peak has to exceed.
}

// It keeps the `count` highest peaks, each of which is the largest sample within `reach` of it.
pub fn Listener.new(seats: Size, steps: Size, reach: Size, count: Size) -> Listener {
  Listener {
    reach,
    count,
    recent: List.filled(min(2 * reach + 1, steps), List.filled(seats, F32(0))),
    peaks: List.filled(seats, List<Peak>()),
    to_beat: List.filled(seats, F32(0)),
  }
}

fn Listener.height(self, seat: Int, sample: Int) -> F32 {
  @recent[sample % @recent.size][seat].abs()
}

// Whether this sample is the largest within reach of it, or the first of the largest.
fn Listener.is_peak(self, seat: Int, sample: Int) -> Bool {
  height = @height(seat, sample)
  for distance in 1..=@reach {
    if @height(seat, sample + distance) > height { return false }
    if distance <= sample and @height(seat, sample - distance) >= height { return false }
  }

  true
}

// Leaves the `count` highest, in order of height. Of two that are equally high, the earlier is
// preferred.
fn keep_highest(edit peaks: List<Peak>, count: Size) {
  peaks.sort_by(peak => -peak.pressure.abs())
  peaks.truncate(count)
}

// Takes the next step's sample at each seat.
//
// A sample is only judged once those within reach of it have come. So the last few never are, which
// is right, since they could be the leading edge of a later arrival.
pub fn Listener.hear(edit self, pressures: [F32]) {
  @recent[@heard % @recent.size].copy_from(pressures)
  sample = @heard - @reach
  @heard += 1
  if sample < 0 { return }

  for seat, pressure in @recent[sample % @recent.size] {
    if pressure.abs() > @to_beat[seat] and @is_peak(seat, sample) {
      edit peaks = @peaks[seat]
      peaks.push(Peak { sample, pressure })
      if peaks.size > @count + @count / 2 {
        keep_highest(edit peaks, @count)
        if peaks.last() is some(weakest) { @to_beat[seat] = weakest.pressure.abs() }
      }
    }
  }
}

// A seat's highest peaks so far, in time order.
pub fn Listener.strongest(self, seat: Int) -> List<Peak> {
  var peaks = copy @peaks[seat]
  keep_highest(edit peaks, @count)
  peaks.sort_by(peak => peak.sample)
  peaks
}
