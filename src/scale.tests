test "the limit for 25 cm cells in air is between 2376 and 2377 steps a second" {
  expect Scale(250, 343_000, 2376) fails Unstable { lowest_rate: 2377 }
  expect Scale(250, 343_000, 2377).coupling().is_near(0.33316, 0.00001)
}

test "a ratio that would round to above the limit is rounded down" {
  // 18817 / 10864 is within two parts in a billion of √3.
  expect F32((10_864.0 / 18_817.0).powi(2)) == F32(1.0 / 3.0)
  expect 3.0 * F64(Scale(1, 10_864, 18_817).coupling()) < 1.0
}

test "the coupling is below 1/3 at the lowest stable rate" (
  cell: Millimeters,
  speed: MillimetersPerSecond,
) {
  expect 3.0 * F64(Scale(cell, speed, lowest_stable_rate(cell, speed)).coupling()) < 1.0
}
