// Picks out the strongest arrivals in a recording.

// Whether this sample is the largest within `reach` samples of it, or the first of the largest. One
// that's too near the end to tell isn't, since it could be the leading edge of a later arrival.
fn is_peak(recording: [F32], at: Size, reach: Size) -> Bool {
  if at + reach >= recording.size { return false }
  height = recording[at].abs()
  for distance in 1..=reach {
    if recording[at + distance].abs() > height { return false }
    if distance <= at and recording[at - distance].abs() >= height { return false }
  }

  height > 0.0
}

// Returns the positions of the `count` highest peaks, or of all if there are fewer, in time order.
// Of two that are equally high, the earlier is preferred.
pub fn strongest(recording: [F32], reach: Size, count: Size) -> List<Int> {
  var peaks = List<Int>()
  for at in 0..recording.size {
    if is_peak(recording, at, reach) { peaks.push(at) }
  }

  peaks.sort_by(at => -recording[at].abs())
  peaks.truncate(count)
  peaks.sort()
  peaks
}
