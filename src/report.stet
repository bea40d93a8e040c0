// Writes a solution in the formats that README.md describes.
import tasks
import unicode { Align }
import ./arrivals { Listener, Peak }
import ./digits
import ./hall { Hall }
import ./measures { Figures, Meter }
import ./results { Draft }
import ./simulation
import ./solver { Solver }
import ./space { Region }
import ./tiling { Cuts }

fn milliseconds(room: Hall, sample: Int) -> F64 { 1000.0 * simulation.sample_seconds(room, sample) }

// Writes a comma and the digits of each pressure, and returns how many bytes that took. Each has
// the digits that it takes to read back the same bits.
fn put_pressures(edit text: [u8], pressures: [F32]) -> Size {
  var at: Size = 0
  for pressure in pressures {
    edit cell = text[at..at + 1 + digits.room]
    cell[0] = ','
    at += 1 + digits.put(edit cell[1..], pressure)
  }

  at
}

pub data Canceled {}

// The columns of pressure.csv that come before the seats'.
pub const leading_columns: List<Text> = ["step", "time_ms"]

// Runs the solver to its last step, and passes each step's samples to the meter, and to the draft
// of pressure.csv if there is one.
pub fn record_samples<S: Solver>(
  room: Hall,
  steps: Size,
  edit solver: S,
  edit meter: Meter,
  edit draft: Draft?,
) {
  claim (draft is none) == (old draft is none)

  if edit draft is some(out) {
    out.add("{leading_columns.join(",")},{room.seats.map(seat => seat.name).join(",")}\n")
  }

  seats = room.seats.size
  var text = List.filled(seats * (1 + digits.room), u8(0)), samples = List<F32>(), sample = 0
  while sample < steps {
    if not tasks.yield_now() { fail Canceled {} }
    samples.clear()
    solver.advance(edit samples)
    for pressures in samples.chunks(seats) {
      if edit draft is some(out) {
        out.add("{sample + 1},{milliseconds(room, sample).to_fixed(4)}")
        size = put_pressures(edit text, pressures)
        out.add(text[..size])
        out.add("\n")
      }

      meter.hear(pressures)
      sample += 1
    }
  }
}

type Arrival { milliseconds: F64, pressure: F32 }

fn Arrival.new(room: Hall, peak: Peak) -> Arrival {
  Arrival { milliseconds: milliseconds(room, peak.sample), pressure: peak.pressure }
}

// The level against the direct sound at 1 meter, which is 1 pascal.
fn Arrival.decibels(self) -> F64 { 20.0 * F64(@pressure.abs()).log10() }

pub type SeatArrivals { name: Text, strongest: List<Arrival> }

pub fn new_meter(room: Hall, steps: Size) -> Meter {
  // Half a period covers the pulse's side lobes, which are 0.39 of one from its peak.
  half_period = (F64(room.scale.rate) / room.pulse_hertz / 2.0).ceil()
  Meter(room.seats.size, steps, half_period.to_int_clamped(0, steps), room.scale.rate)
}

// Each seat's `count` strongest arrivals.
pub fn list_arrivals(room: Hall, listener: Listener, count: Size) -> List<SeatArrivals> {
  List.filled_by(room.seats.size, seat => {
    strongest = listener.strongest(seat, count).map(peak => Arrival(room, peak))
    SeatArrivals { name: room.seats[seat].name, strongest }
  })
}

pub fn arrivals_csv(seats: [SeatArrivals]) -> Text {
  var text = "seat,time_ms,level_db,pressure_pa\n"
  for seat in seats {
    for arrival in seat.strongest {
      text.add("{seat.name},{arrival.milliseconds.to_fixed(4)},")
      text.add("{arrival.decibels().to_fixed(2)},{arrival.pressure}\n")
    }
  }

  text
}

// A line for each seat, for a person to read.
pub fn summary(seats: [SeatArrivals]) -> Text {
  var rows = List<List<Text>>()
  for seat in seats {
    var row: List<Text> = [seat.name]
    for arrival in seat.strongest {
      time = arrival.milliseconds.to_fixed(1).pad_start(6)
      row.push("{time} ms {arrival.decibels().to_fixed(1).pad_start(5)} dB")
    }

    if seat.strongest.is_empty() { row.push("no arrivals") }
    rows.push(row)
  }

  unicode.format_table(rows, [])
}

fn delay_milliseconds(room: Hall, steps: Int) -> F64 { room.scale.seconds(1000 * steps) }

// The figures' columns, with the decimals that each has in measures.csv.
table Column | places: Size {
  first_ms   | 4
  first_db   | 2
  gap_ms     | 4
  echo_ms    | 4
  echo_db    | 2
  c80_db     | 2
}

fn Column.value(self, room: Hall, seat: Figures?) -> F64? {
  figures = try seat
  match self {
    :first_ms => Arrival(room, figures.first).milliseconds
    :first_db => Arrival(room, figures.first).decibels()
    :gap_ms => delay_milliseconds(room, try figures.gap)
    :echo_ms => delay_milliseconds(room, try figures.echo?.delay)
    :echo_db => figures.echo?.decibels
    :c80_db => figures.clarity
  }
}

pub fn measures_csv(room: Hall, seats: [Figures?]) -> Text {
  var text = "seat,{Column.all.map(column => column.name).join(",")}\n"
  for seat, figures in seats {
    cells = Column.all.map(column => column.value(room, figures)?.to_fixed(column.places) else "")
    text.add("{room.seats[seat].name},{cells.join(",")}\n")
  }

  text
}

// A table of the seats' figures in this order, for a person to read.
pub fn measures_table(room: Hall, seats: [Figures?], order: [Int]) -> Text {
  var rows: List<List<Text>> = [["seat"] + Column.all.map(column => "{column.name}")]
  for seat in order {
    cells = Column.all.map(column => column.value(room, seats[seat])?.to_fixed(1) else "-")
    rows.push([room.seats[seat].name] + cells)
  }

  unicode.format_table(rows, [Align.left] + Column.all.map(_ => Align.right))
}

const cells_per_band = 1 << 17

// NumPy's .npy format, version 1.0, whose header is padded to a multiple of 64 bytes.
pub fn write_field<S: Solver>(region: Region, solver: S, edit out: Draft) {
  shape = "({region.z.size()}, {region.y.size()}, {region.x.size()})"
  header = "\{'descr': '<f4', 'fortran_order': False, 'shape': {shape}}".pad_end(117) + "\n"
  out.add([0x93])
  out.add("NUMPY")
  out.add([1, 0])
  out.add(u16(header.size).le_bytes())
  out.add(header)

  // One core gathers a band of rows while another saves the last.
  bands = Cuts { length: region.y.size(), side: cells_per_band.ceil_div(region.x.size()) }
  var buffers = List.filled(2, List<u8>())
  _ = buffers.pipeline(
    bands.count() * region.z.size(),
    (band, edit bytes) => {
      rows = bands.piece(band % bands.count())
      size = 4 * rows.size() * region.x.size()
      bytes.truncate(size)
      bytes.grow_to(size, 0)
      solver.copy_field(rows, band / bands.count(), edit bytes)
      true
    },
    (_, edit bytes) => out.add(bytes),
  )
}
