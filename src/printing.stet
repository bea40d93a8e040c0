// What a run prints once its results are saved.
import io
import ./hall { Hall }
import ./messages
import ./ranking { Measure }
import ./report { SeatResult }

fn print_ranking(room: Hall, seats: [SeatResult], measure: Measure) {
  figures = seats.map(seat => seat.figures)
  order = ranking.worst_first(figures, measure)
  io.with_stdout(add => add(report.measures_table(room, seats, order)))

  lacking = figures.count(seat => measure.is_lacking(seat))
  if lacking > 0 {
    subject = if lacking == 1 { "1 seat has" } else { "{lacking} seats have" }
    messages.print("{subject} no {measure.name} figure, and more --steps may give it")
  }
}

// Prints a ranking if there's a measure to rank by, and otherwise each seat's arrivals.
pub fn print_results(room: Hall, seats: [SeatResult], worst: Measure?) {
  match worst {
    some(measure) => print_ranking(room, seats, measure)
    none => io.with_stdout(add => add(report.summary(room, seats)))
  }
}
