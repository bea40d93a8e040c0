// With a reach of 1, and 2 early steps after the first sound.
fn clarity_from(first: Int, recording: [F32]) -> Text? {
  var energy = Energy(recording.size, 1, 2)
  for pressure in recording { energy.hear(pressure) }
  energy.clarity(first)?.to_fixed(2)
}

test "early runs from the start up to and including the mark" {
  expect clarity_from(1, [1.0, -7.0, 5.0, 5.0, -1.0, 0.0]) == "20.00"
}

test "any peak that's the highest yet may turn out to be the first sound" {
  recording: List<F32> = [1.0, 0.0, 0.0, 3.0, 0.0, 0.0, 1.0, 0.0]
  expect clarity_from(0, recording) == "-10.00"
  expect clarity_from(3, recording) == "10.00"
}

test "there's no clarity without late sound, but the faintest will do" {
  expect clarity_from(0, [1.0, 0.5]) is none
  expect clarity_from(0, [1.0, 0.0, 0.5, 0.0, 0.0]) is none
  expect clarity_from(0, [1.0, 0.0, 0.0, 1e-20, 0.0]) == "400.00"
}

test "the last tenth, rounded up, may hold exactly a hundredth of late" {
  ten: List<F32> = [10.0, 0.0, 0.0, 7.0, 7.0, 0.0, 0.0, 0.0, 1.0, 1.0]
  expect clarity_from(0, ten) == "0.00"
  expect clarity_from(0, ten[..9] + [1.0000001]) is none
  expect clarity_from(0, ten[..8] + [0.0, 1.0, 1.0]) is none
}

test "a long rise takes no more room than its peak" {
  var energy = Energy(1000, 1, 2)
  for at in 0..1000 { energy.hear(F32(at)) }
  expect energy.splits.size == 1
}
