// The model, which looks at a whole recording at once.

// Whether this sample is the largest within `reach` samples of it, or the first of the largest. One
// that's too near the end to tell isn't, since it could be the leading edge of a later arrival.
fn is_plain_peak(recording: [F32], at: Size, reach: Size) -> Bool {
  if at + reach >= recording.size { return false }
  height = recording[at].abs()
  for distance in 1..=reach {
    if recording[at + distance].abs() > height { return false }
    if distance <= at and recording[at - distance].abs() >= height { return false }
  }

  height > 0.0
}

// Returns the positions of the `count` highest peaks, or of all if there are fewer, in time order.
// Of two that are equally high, the earlier is preferred. Any that's under a thousandth of another
// is left out.
fn plain_strongest(recording: [F32], reach: Size, count: Size) -> List<Int> {
  var peaks = List<Int>()
  for at in 0..recording.size {
    if is_plain_peak(recording, at, reach) { peaks.push(at) }
  }

  heights = peaks.map(at => F64(recording[at].abs()))
  peaks.retain(at => heights.all(other => other / F64(recording[at].abs()) <= 1000.0))
  peaks.sort_by(at => -recording[at].abs())
  peaks.truncate(count)
  peaks.sort()
  peaks
}

// What a listener hears at each of some seats, whose recordings are equally long.
fn listen(recordings: [List<F32>], reach: Size, count: Size) -> List<List<Int>> {
  var listener = Listener(recordings.size, recordings[0].size, reach)
  for at in 0..recordings[0].size { listener.hear(recordings.map(recording => recording[at])) }
  List.filled_by(recordings.size, seat => {
    peaks = listener.strongest(seat, count)
    expect peaks.all(peak => peak.pressure == recordings[seat][peak.sample])
    peaks.map(peak => peak.sample)
  })
}

fn strongest(recording: [F32], reach: Size, count: Size) -> List<Int> {
  listen([recording.list()], reach, count)[0]
}

test "a pulse's side lobes aren't arrivals, and an inverted pulse is" {
  recording: List<F32> = [0.0, -0.4, 1.0, -0.4, 0.0, 0.0, 0.8, -2.0, 0.8, 0.0, 0.0, 0.3, 0.0]
  expect strongest(recording, 1, 9) == [2, 7, 11]
  expect strongest(recording, 1, 2) == [2, 7]
  expect strongest(recording, 1, 1) == [7]
}

test "silence, and a pulse that the recording cuts off, have no arrivals" {
  expect strongest([], 2, 5) == []
  expect strongest([0.0, 0.0, 0.0, 0.0], 2, 5) == []
  expect strongest([0.0, 0.0, -0.4, 0.1], 2, 5) == []
}

test "ties go to the earlier sample" {
  expect strongest([0.0, 1.0, -1.0, 0.0, 0.0], 1, 5) == [1]
  expect strongest([1.0, 0.0, 0.0, 1.0, 0.0], 1, 1) == [0]
}

type Small = Int where 1 <= it <= 4

test "arrivals are in order, apart, and no weaker than a peak that's left out" (
  samples: List<i8>,
  reach: Small,
  count: Small,
) {
  recording = samples.map(sample => F32(sample))
  all = strongest(recording, reach, recording.size)
  for i in 1..all.size { expect all[i] - all[i - 1] > reach }

  chosen = strongest(recording, reach, count)
  expect chosen.size == min(count, all.size) and chosen.is_sorted()
  for left_out in all.filter(at => not chosen.has(at)) {
    expect chosen.all(at => recording[at].abs() >= recording[left_out].abs())
  }
}

type Reach = Int where 0 <= it <= 12

test "a listener picks what the model does, at each seat" (
  samples: List<(i8, i8)>,
  reach: Reach,
  count: Small,
) {
  recordings: List<List<F32>> = [
    samples.map(pair => F32(pair.0)),
    samples.map(pair => F32(pair.1 % 4)),                  // This one is full of ties.
    List.filled_by(samples.size, at => F32(at % 3 * at)),  // Each peak here beats the last.
  ]

  expect listen(recordings, reach, count)
    == recordings.map(recording => plain_strongest(recording, reach, count))
}

test "exactly a thousandth of the strongest stays, and the next float down goes" {
  (loud, faint) = (each(F32(1000), F32(-1000)), each(F32(1), F32(-1)))
  fainter = F32.from_bits(faint.bits() - 1)
  expect strongest([faint, fainter, loud, fainter, faint], 0, 9) == [0, 2, 4]
}

test "a peak that only rounds to a thousandth in 32 bits goes" {
  faint: F32 = 0.01  // It's really 0.00999999978.
  expect faint * 1000.0 == 10.0 and faint == 10.0 / 1000.0
  expect strongest([10.0, faint], 0, 9) == [0]
}

test "a pulse that the recording cuts off doesn't set the floor" {
  expect strongest([0.0, 1.0, 0.0, 0.0, 5000.0], 1, 9) == [1]
}

type Decade = Int where 0 <= it <= 5

test "a listener picks what the model does, over a range of 140 dB" (
  samples: List<(i8, Decade)>,
  reach: Small,
  count: u8,
) {
  loud = samples.map(((digits, decade)) => F32(Int(digits) * 10.pow(decade)))
  recordings = [loud, loud.reversed().map(pressure => pressure / 1_048_576.0)]
  expect listen(recordings, reach, count)
    == recordings.map(recording => plain_strongest(recording, reach, count))
}

test "a listener keeps every arrival that the model finds" (
  samples: List<(i8, Decade)>,
  reach: Small,
) {
  recording = samples.map(((digits, decade)) => F32(Int(digits) * 10.pow(decade)))
  var listener = Listener(1, recording.size, reach)
  for pressure in recording { listener.hear([pressure]) }
  expect listener.arrivals(0).map(peak => peak.sample)
    == plain_strongest(recording, reach, recording.size)
}

test "peaks that are already too faint take no room" {
  var listener = Listener(1, 1000, 1)
  listener.hear([2000.0])
  for at in 1..1000 { listener.hear([F32(at % 2)]) }
  expect listener.peaks[0].size == 1
}
