// Compares the fast way to write a pressure with the language's own, on every float that's between
// -1 and 1. It takes a few minutes:
//
//     stet build slow/every_float.stet -o tmp/every-float && tmp/every-float
import parallel
import /src/digits

fn count_mistakes(sign: Int, exponent: Int) -> Int {
  var text = [u8(0); digits.room], mistakes = 0
  for fraction in 0..1 << 23 {
    pressure = F32.from_bits(u32((sign << 31) | (exponent << 23) | fraction))
    size = digits.put(edit text, pressure)
    if text[..size] != "{pressure}".bytes { mistakes += 1 }
  }

  mistakes
}

fn main() -> u8 {
  mistakes = parallel.filled_by(2 * 127, job => count_mistakes(job % 2, job / 2)).sum()
  Console.print("{mistakes} floats were written differently")
  if mistakes == 0 { 0 } else { 1 }
}
