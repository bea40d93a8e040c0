fn check(pressure: F32) {
  var text = [u8(0); room]
  size = put(edit text, pressure)
  expect text[..size] == "{pressure}".bytes
}

test "any float is written as the language writes it" (bits: u32) { check(F32.from_bits(bits)) }

test "so are floats of every exponent" (fraction: u32) {
  for exponent in 0..512 {
    check(F32.from_bits((u32(exponent) << 23) | (fraction >> 9)))
  }
}

test "so are short decimals and their neighbors" {
  for places in 0..40 {
    for units in [1, 2, 5, 25, 99, 125, 9_999_999] {
      bits = F32(F64(units) / F64(10).powi(places)).bits()
      for near in [bits - 1, bits, bits + 1] { check(F32.from_bits(near)) }
    }
  }
}

test "so are the extremes" {
  check(each(0.0, -0.0, -1e20, F32.min_value(), F32.smallest_normal(), F32.infinity(), F32.nan()))
}
