test "threads that take different times for a plane come to finish together" {
  micros_per_plane = [30, 10, 10, 15]
  var cuts: List<Int> = [0, 75, 150, 225, 300], paces = List.filled(4, 1.0)
  for _ in 0..40 {
    efforts = List.filled_by(4, k => {
      planes = cuts[k + 1] - cuts[k]
      Effort { planes, time: 1us * planes * micros_per_plane[k] }
    })

    learn_paces(edit paces, efforts)
    cuts = move_cuts(cuts, fair_cuts(Span { start: 0, end: 300 }, paces), 4, 8)
  }

  expect cuts == [0, 33, 133, 233, 300]
}

test "a round that couldn't be timed leaves the threads equal" {
  var paces = List.filled(3, 1.0)
  learn_paces(edit paces, [
    Effort { planes: 0, time: 1ms },
    Effort { planes: 9, time: 0s },
    Effort { planes: 9, time: 1ms },
  ])
  expect paces == [1.0, 1.0, 1.0]
}

test "cuts move only so far, and never squeeze a slab" {
  expect move_cuts([0, 10, 20, 30], [0, 0, 0, 30], 3, 6) == [0, 7, 17, 30]
  expect move_cuts([0, 7, 14, 30], [0, 0, 0, 30], 3, 6) == [0, 6, 12, 30]
  expect move_cuts([0, 17, 23, 30], [0, 30, 0, 30], 3, 6) == [0, 18, 24, 30]
  expect move_cuts([0, 5], [2, 3], 3, 6) == [0, 5]
}
