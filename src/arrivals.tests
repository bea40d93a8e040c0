test "a pulse's side lobes aren't arrivals, and an inverted pulse is" {
  recording: List<F32> = [0.0, -0.4, 1.0, -0.4, 0.0, 0.0, 0.8, -2.0, 0.8, 0.0, 0.0, 0.3, 0.0]
  expect strongest(recording, 1, 9) == [2, 7, 11]
  expect strongest(recording, 1, 2) == [2, 7]
  expect strongest(recording, 1, 1) == [7]
}

test "silence, and a pulse that the recording cuts off, have no arrivals" {
  expect strongest([], 2, 5) == []
  expect strongest([0.0, 0.0, 0.0, 0.0], 2, 5) == []
  expect strongest([0.0, 0.0, -0.4, 0.1], 2, 5) == []
}

test "ties go to the earlier sample" {
  expect strongest([0.0, 1.0, -1.0, 0.0, 0.0], 1, 5) == [1]
  expect strongest([1.0, 0.0, 0.0, 1.0, 0.0], 1, 1) == [0]
}

type Small = Int where 1 <= it <= 4

test "arrivals are in order, apart, and no weaker than a peak that's left out" (
  samples: List<i8>,
  reach: Small,
  count: Small,
) {
  recording = samples.map(sample => F32(sample))
  all = strongest(recording, reach, recording.size)
  for i in 1..all.size { expect all[i] - all[i - 1] > reach }

  chosen = strongest(recording, reach, count)
  expect chosen.size == min(count, all.size) and chosen.is_sorted()
  for left_out in all.filter(at => not chosen.has(at)) {
    expect chosen.all(at => recording[at].abs() >= recording[left_out].abs())
  }
}
