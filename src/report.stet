// Writes a solution in the formats that README.md describes.
import unicode { Align }
import ./arrivals { Peak }
import ./digits
import ./hall { Hall }
import ./measures { Figures }
import ./results { Draft }
import ./simulation
import ./solver { Solver }
import ./space { Region }
import ./tiling { Cuts }

// What one seat heard. Its times are in steps, and only become milliseconds as they're written.
// `arrivals` has just those that are to be listed, and `figures` is none if it had none at all.
pub data SeatResult { name: Text, arrivals: List<Peak>, figures: Figures? }

fn milliseconds(room: Hall, sample: Int) -> F64 { 1000.0 * simulation.sample_seconds(room, sample) }

fn delay_milliseconds(room: Hall, steps: Int) -> F64 { room.scale.seconds(1000 * steps) }

// The level against the direct sound at 1 meter, which is 1 pascal.
fn decibels(pressure: F32) -> F64 { 20.0 * F64(pressure.abs()).log10() }

// Writes a comma and the digits of each pressure, and returns how many bytes that took. Each has
// the digits that it takes to read back the same bits.
fn put_pressures(edit text: [u8], pressures: [F32]) -> Size {
  var at: Size = 0
  for pressure in pressures {
    edit cell = text[at..at + 1 + digits.room]
    cell[0] = ','
    at += 1 + digits.put(edit cell[1..], pressure)
  }

  at
}

pub fn pressure_header(room: Hall) -> Text {
  "{hall.leading_columns.join(",")},{room.seats.map(seat => seat.name).join(",")}\n"
}

// Writes the rows of pressure.csv, and keeps the room for one row's digits between them.
pub type PressureRows { text: List<u8> }

pub fn PressureRows.new(room: Hall) -> PressureRows {
  PressureRows { text: List.filled(room.seats.size * (1 + digits.room), u8(0)) }
}

// Without `inline`, a tiny hall's run takes 3% more instructions.
pub inline fn PressureRows.write(
  edit self,
  room: Hall,
  sample: Int,
  pressures: [F32],
  edit out: Draft,
) {
  out.add("{sample + 1},{milliseconds(room, sample).to_fixed(4)}")
  size = put_pressures(edit @text, pressures)
  out.add(@text[..size])
  out.add("\n")
}

pub fn arrivals_csv(room: Hall, seats: [SeatResult]) -> Text {
  var text = "seat,time_ms,level_db,pressure_pa\n"
  for seat in seats {
    for arrival in seat.arrivals {
      text.add("{seat.name},{milliseconds(room, arrival.sample).to_fixed(4)},")
      text.add("{decibels(arrival.pressure).to_fixed(2)},{arrival.pressure}\n")
    }
  }

  text
}

// A line for each seat, for a person to read.
pub fn summary(room: Hall, seats: [SeatResult]) -> Text {
  var rows = List<List<Text>>()
  for seat in seats {
    var row: List<Text> = [seat.name]
    for arrival in seat.arrivals {
      time = milliseconds(room, arrival.sample).to_fixed(1).pad_start(6)
      level = decibels(arrival.pressure).to_fixed(1).pad_start(5)
      row.push("{time} ms {level} dB")
    }

    if seat.arrivals.is_empty() { row.push("no arrivals") }
    rows.push(row)
  }

  unicode.format_table(rows, [])
}

// The figures' columns, with the decimals that each has in measures.csv.
table Column | places: Size {
  first_ms   | 4
  first_db   | 2
  gap_ms     | 4
  echo_ms    | 4
  echo_db    | 2
  c80_db     | 2
}

fn Column.value(self, room: Hall, seat: SeatResult) -> F64? {
  figures = try seat.figures
  match self {
    :first_ms => milliseconds(room, figures.first.sample)
    :first_db => decibels(figures.first.pressure)
    :gap_ms => delay_milliseconds(room, try figures.gap)
    :echo_ms => delay_milliseconds(room, try figures.echo?.delay)
    :echo_db => figures.echo?.decibels
    :c80_db => figures.clarity
  }
}

pub fn measures_csv(room: Hall, seats: [SeatResult]) -> Text {
  var text = "seat,{Column.all.map(column => column.name).join(",")}\n"
  for seat in seats {
    cells = Column.all.map(column => column.value(room, seat)?.to_fixed(column.places) else "")
    text.add("{seat.name},{cells.join(",")}\n")
  }

  text
}

// A table of the seats' figures in this order, for a person to read.
pub fn measures_table(room: Hall, seats: [SeatResult], order: [Int]) -> Text {
  var rows: List<List<Text>> = [["seat"] + Column.all.map(column => "{column.name}")]
  for at in order {
    seat = seats[at]
    cells = Column.all.map(column => column.value(room, seat)?.to_fixed(1) else "-")
    rows.push([seat.name] + cells)
  }

  unicode.format_table(rows, [Align.left] + Column.all.map(_ => Align.right))
}

const cells_per_band = 1 << 17

// NumPy's .npy format, version 1.0, whose header is padded to a multiple of 64 bytes.
pub fn write_field<S: Solver>(region: Region, solver: S, edit out: Draft) {
  shape = "({region.z.size()}, {region.y.size()}, {region.x.size()})"
  header = "\{'descr': '<f4', 'fortran_order': False, 'shape': {shape}}".pad_end(117) + "\n"
  out.add([0x93])
  out.add("NUMPY")
  out.add([1, 0])
  out.add(u16(header.size).le_bytes())
  out.add(header)

  // One core gathers a band of rows while another saves the last.
  bands = Cuts { length: region.y.size(), side: cells_per_band.ceil_div(region.x.size()) }
  var buffers = List.filled(2, List<u8>())
  _ = buffers.pipeline(
    bands.count() * region.z.size(),
    (band, edit bytes) => {
      rows = bands.piece(band % bands.count())
      size = 4 * rows.size() * region.x.size()
      bytes.truncate(size)
      bytes.grow_to(size, 0)
      solver.copy_field(rows, band / bands.count(), edit bytes)
      true
    },
    (_, edit bytes) => out.add(bytes),
  )
}
