// Runs a solver to its last step, works out what each seat heard, and saves the results.
import tasks
import ./arrivals
import ./command_line { Options }
import ./hall { Hall }
import ./measures { Meter }
import ./report { PressureRows, SeatResult }
import ./results { Draft }
import ./solver { Solver }

pub data Canceled {}

// Returns a meter that has heard every sample. They also go to the draft of pressure.csv, if there
// is one.
fn record_samples<S: Solver>(room: Hall, steps: Size, edit solver: S, edit draft: Draft?) -> Meter {
  claim (draft is none) == (old draft is none)

  if edit draft is some(out) { out.add(report.pressure_header(room)) }

  seats = room.seats.size
  var meter = Meter(seats, steps, arrivals.reach_in(room, steps), room.scale.rate)
  var rows = PressureRows(room), samples = List<F32>(), sample = 0
  while sample < steps {
    if not tasks.yield_now() { fail Canceled {} }
    samples.clear()
    solver.advance(edit samples)
    for pressures in samples.chunks(seats) {
      if edit draft is some(out) { rows.write(room, sample, pressures, edit out) }
      meter.hear(pressures)
      sample += 1
    }
  }

  meter
}

// Each seat's figures, and up to `most_arrivals` of its strongest arrivals.
fn seat_results(room: Hall, meter: Meter, most_arrivals: Size) -> List<SeatResult> {
  List.filled_by(room.seats.size, seat => SeatResult {
    name: room.seats[seat].name,
    arrivals: meter.listener.strongest(seat, most_arrivals),
    figures: meter.figures(seat),
  })
}

// The pressures are saved as they come, unless they're skipped.
pub fn save_results<S: Solver>(options: Options, room: Hall, edit solver: S) -> List<SeatResult> {
  var seats = List<SeatResult>()
  results.replace_all(options.destination(), (edit drafts) => {
    meter = record_samples(room, options.steps, edit solver, edit drafts.pressure)
    seats = seat_results(room, meter, options.arrivals)
    drafts.arrivals.add(report.arrivals_csv(room, seats))
    drafts.measures.add(report.measures_csv(room, seats))
    report.write_field(room.region, solver, edit drafts.field)
  })

  seats
}
