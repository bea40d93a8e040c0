fn peaks(pairs: [(Int, F32)]) -> List<Peak> {
  pairs.map(((sample, pressure)) => Peak { sample, pressure })
}

test "exactly a tenth of the strongest is strong, and the next float down isn't" {
  (loud, faint) = (each(F32(10), F32(-10)), each(F32(1), F32(-1)))
  fainter = F32.from_bits(faint.bits() - 1)
  heard = peaks([(0, fainter), (3, faint), (5, fainter), (9, loud), (12, fainter)])
  expect next_strong(heard, -1)?.sample == 3
  expect next_strong(heard, 3)?.sample == 9
  expect next_strong(heard, 9) is none
}

test "a peak that only rounds to a tenth in 32 bits isn't strong" {
  faint: F32 = 0.7  // It's really 0.699999988.
  expect faint * 10.0 == 7.0
  expect next_strong(peaks([(0, faint), (1, 7.0)]), -1)?.sample == 1
}

test "an arrival at the 50 ms mark is early, and one a step later is an echo" {
  rate = each(2460, 2479)  // 50 ms is 123 steps, and then 123.95.
  heard = peaks([(7, 2.0), (130, -10.0), (131, 0.1)])
  expect find_echo(heard[..2], heard[0], rate) is none
  expect find_echo(heard, heard[0], rate) is some(echo)
    and echo.delay == 124
    and echo.decibels.to_fixed(2) == "-40.00"
}

test "the echo is the strongest late arrival, and the earlier on a tie" {
  heard = peaks([(0, 1.0), (60, 5.0), (70, -10.0), (80, 10.0)])
  expect find_echo(heard, heard[0], 1000) == Echo { delay: 70, decibels: 20.0 }
}
