fn peaks(pairs: [(Int, F32)]) -> List<Peak> {
  pairs.map(((sample, pressure)) => Peak { sample, pressure })
}

test "exactly a tenth of the strongest is strong, and the next float down isn't" {
  (loud, faint) = (each(F32(10), F32(-10)), each(F32(1), F32(-1)))
  fainter = F32.from_bits(faint.bits() - 1)
  heard = peaks([(0, fainter), (3, faint), (5, fainter), (9, loud), (12, fainter)])
  expect next_strong(heard, -1)?.sample == 3
  expect next_strong(heard, 3)?.sample == 9
  expect next_strong(heard, 9) is none
}

test "a peak that only rounds to a tenth in 32 bits isn't strong" {
  faint: F32 = 0.7  // It's really 0.699999988.
  expect faint * 10.0 == 7.0
  expect next_strong(peaks([(0, faint), (1, 7.0)]), -1)?.sample == 1
}

test "an arrival at the 50 ms mark is early, and one a step later is an echo" {
  rate = each(2460, 2479)  // 50 ms is 123 steps, and then 123.95.
  heard = peaks([(7, 2.0), (130, -10.0), (131, 0.1)])
  expect find_echo(heard[..2], heard[0], rate) is none
  expect find_echo(heard, heard[0], rate) is some(echo)
    and echo.delay == 124
    and echo.decibels.to_fixed(2) == "-40.00"
}

test "the echo is the strongest late arrival, and the earlier on a tie" {
  heard = peaks([(0, 1.0), (60, 5.0), (70, -10.0), (80, 10.0)])
  expect find_echo(heard, heard[0], 1000) == Echo { delay: 70, decibels: 20.0 }
}

// The model, which follows README.md's words and looks at a whole recording at once.
fn plain_figures(recording: [F32], reach: Size, rate: Int) -> Figures? {
  heights = recording.map(pressure => F64(pressure).abs())
  steps = List.filled_by(heights.size, at => at)
  tops = steps.filter(at => {
    at + reach < heights.size
      and heights[at] > 0.0
      and heights[max(at - reach, 0)..at].all(earlier => earlier < heights[at])
      and heights[at..=at + reach].all(later => later <= heights[at])
  })

  audible = tops.filter(at => tops.all(other => heights[other] / heights[at] <= 1000.0))
  strong = audible.filter(at => audible.all(other => heights[other] / heights[at] <= 10.0))
  first = try strong.first()

  ranked = audible.sorted_by(at => -heights[at])
  best_early = ranked.filter(at => (at - first) * 1000 <= 50 * rate)[0]
  echo = ranked.first_where(at => (at - first) * 1000 > 50 * rate).map(at => {
    Echo { delay: at - first, decibels: 20.0 * (heights[at] / heights[best_early]).log10() }
  })

  var early = 0.0, late = 0.0, tail = 0.0
  for at, height in heights {
    if (at - first) * 1000 <= 80 * rate {
      early += height * height
    } else {
      late += height * height
    }

    if heights.size - at <= heights.size.ceil_div(10) { tail += height * height }
  }

  Figures {
    first: Peak { sample: first, pressure: recording[first] },
    gap: strong.get(1).map(next => next - first),
    echo,
    clarity: if late > 0.0 and tail * 100.0 <= late { 10.0 * (early / late).log10() } else { none },
  }
}

type Decade = Int where 0 <= it <= 5
type Reach = Int where 0 <= it <= 4

// 80 ms is from 0 to 8 steps, so it may be over before a peak can be judged.
type SlowRate = Int where 1 <= it <= 100

test "a meter gives the model's figures, at each seat" (
  samples: List<(i8, Decade)>,
  reach: Reach,
  rate: SlowRate,
) {
  recordings: List<List<F32>> = [
    samples.map(((digits, decade)) => F32(Int(digits) * 10.pow(decade))),
    samples.map(((digits, decade)) => F32(Int(digits) % 2 * 10.pow(decade))),  // It's full of ties.
    List.filled_by(samples.size, at => F32(samples[at].0) * F32(0.7).powi(at)),  // It dies away.
    List.filled_by(samples.size, at => {  // It swells first, so its first sound keeps changing.
      F32(samples[at].0) * F32(0.5).powi((at - samples.size / 2).abs())
    }),
  ]

  var meter = Meter(recordings.size, samples.size, reach, rate)
  for at in 0..samples.size { meter.hear(recordings.map(recording => recording[at])) }
  for seat, recording in recordings {
    expect meter.figures(seat) == plain_figures(recording, reach, rate)
  }
}
