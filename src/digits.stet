// Writes a pressure just as `"{pressure}"` would, with the fewest digits that read back as the same
// bits. A run writes millions, and nearly all are below 1, so those get a fast path.

// The room that `put` needs. It may scribble on all of it.
pub const room = 24

// The fast path counts in fixed point, with this many bits after the point.
const point = 36
const one: u64 = 1 << point

// A rounded `spacing` times a 24-bit significand is off by less than this.
const doubt: u64 = 1 << 25

// The floats that share an exponent are evenly spaced. `places` is the fewest decimal places that
// tell them all apart, and `spacing` is the gap between two in units of the last place, from 1 up
// to 10. A float of fewer units than `millionth` is written with an exponent.
type Binade { places: Places, spacing: u64, millionth: u64 }
type Places = Int where 8 <= it <= 45

// For each exponent field of a float that's below 1.
const binades: List<Binade> = List.filled_by(127, exponent => binade(exponent))

fn binade(exponent: Int) -> Binade {
  var places = 0, spacing = F64(1).ldexp(max(exponent, 1) - 150)
  while spacing < 1.0 {
    spacing *= 10.0
    places += 1
  }

  Binade {
    places,
    spacing: u64(spacing.ldexp(point).to_int() else panic("it's below 2⁴⁰")),
    millionth: u64(10).pow(min(places - 6, 9)),
  }
}

// The shortest decimal that's within half a spacing of the float, in units of the last place.
// Returns none if a choice is too close to call.
inline fn shortest(significand: u64, spacing: u64) -> u64? {
  exact = significand * spacing
  highest = exact + spacing / 2

  // The range is under 10 wide, so it has at most one multiple of 10. That's shorter than the rest.
  tens = (highest >> point) / 10 * 10
  drop = highest - tens * one
  nearest = exact + one / 2
  is_close = (drop < doubt)
    | (drop > 10 * one - doubt)
    | ((drop + doubt > spacing) & (drop < spacing + doubt))
    | ((nearest + doubt) % one < 2 * doubt)
  if is_close { return none }

  // Either is as likely, so this chooses without a branch.
  is_shorter = u64(Int(drop < spacing))
  is_shorter * tens + (1 - is_shorter) * (nearest >> point)
}

// Spreads a number below 10⁸ over eight bytes, with its first digit in the lowest.
inline fn eight_digits(number: u64) -> u64 {
  fours = (number / 10_000) | ((number % 10_000) << 32)
  hundreds = ((fours * 10_486) >> 20) & 0x7f_0000_007f
  twos = hundreds | ((fours - 100 * hundreds) << 16)
  tens = ((twos * 103) >> 10) & 0x000f_000f_000f_000f
  tens | ((twos - 10 * tens) << 8)
}

const zeros: u64 = 0x3030_3030_3030_3030

// As in 0.0012345. Returns the text's size.
inline fn put_fraction(edit text: [u8], units: u64, places: Places) -> Int {
  digits = eight_digits(units % 100_000_000)
  text.store_le64(2, zeros)
  text[places - 7] = '0' + u8(units / 100_000_000)
  text.store_le64(places - 6, digits | zeros)
  text[0] = '0'
  text[1] = '.'
  2 + places - digits.leading_zeros() / 8
}

// As in 1.2345e-7. Returns the text's size.
inline fn put_with_exponent(edit text: [u8], units: u64, places: Places) -> Int {
  missing = Int(units < 100_000_000) + Int(units < 10_000_000)
  scales: [u64; 3] = [1, 10, 100]
  nine_digits = units * scales[missing]
  digits = eight_digits(nine_digits % 100_000_000)
  text[0] = '0' + u8(nine_digits / 100_000_000)
  text[1] = '.'
  text.store_le64(2, digits | zeros)

  end = if digits == 0 { 1 } else { 10 - digits.leading_zeros() / 8 }
  exponent = u8(places + missing - 8)
  last = end + 2 + Int(exponent >= 10)
  text[end] = 'e'
  text[end + 1] = '-'
  text[end + 2] = '0' + exponent / 10
  text[last] = '0' + exponent % 10
  last + 1
}

fn put_plainly(edit text: [u8], pressure: F32) -> Int {
  written = "{pressure}"
  text[..written.size].copy_from(written.bytes)
  written.size
}

// Writes the pressure at the start of `text`, and returns how many bytes it took.
pub inline fn put(edit text: [u8], pressure: F32) -> Int {
  require text.size == room

  bits = pressure.bits()
  if bits == 0 {
    text[0] = '0'
    return 1
  }

  // A power of two is nearer to the float below it than to the one above.
  (exponent, fraction) = (Int((bits >> 23) & 0xff), u64(bits & 0x7f_ffff))
  if exponent == 0 or exponent >= 127 or fraction == 0 { return put_plainly(edit text, pressure) }

  scale = binades[exponent]
  units = shortest(fraction | 0x80_0000, scale.spacing) else return put_plainly(edit text, pressure)
  sign = Int(bits >> 31)
  text[0] = '-'
  if units >= scale.millionth {
    sign + put_fraction(edit text[sign..], units, scale.places)
  } else {
    sign + put_with_exponent(edit text[sign..], units, scale.places)
  }
}
