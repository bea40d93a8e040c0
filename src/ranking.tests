import ./arrivals { Peak }
import ./measures { Echo }

// A seat that has only this figure, which is worse the higher `badness` is.
fn seat_with(measure: Measure, badness: Int) -> Figures {
  Figures {
    first: Peak { sample: 0, pressure: 1.0 },
    gap: if measure is :gap { 100 + badness } else { none },
    echo: if measure is :echo { Echo { delay: 1, decibels: F64(badness) / 1e6 } } else { none },
    clarity: if measure is :clarity { F64(-badness) / 1e6 } else { none },
  }
}

test "the worst come first however slightly, ties keep their order, and the rest come last" {
  measure = each(Measure.all)
  other = each(Measure.all.filter(other => other != measure))
  seats: List<Figures?> = [
    none,
    seat_with(measure, -1),
    seat_with(other, 9),
    seat_with(measure, 0),
    none,
    seat_with(measure, 1),
    seat_with(measure, 0),
  ]

  expect worst_first(seats, measure) == [5, 3, 6, 1, 0, 2, 4]
}
