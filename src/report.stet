// Writes a solution in the formats that README.md describes.
import file_changes { Writer }
import parallel
import unicode
import ./arrivals { Listener }
import ./digits
import ./hall { Hall }
import ./simulation
import ./solver { Solver }
import ./space { Region }
import ./tiling { Cuts }

fn milliseconds(room: Hall, sample: Int) -> F64 { 1000.0 * simulation.sample_seconds(room, sample) }

// How many samples one thread writes out at a time, and how many of those pieces make a batch.
const samples_per_piece = 4096
const pieces_per_batch = 16

// Some rows of pressure.csv, in the first `size` bytes of a buffer that's used again and again.
type Piece { buffer: List<u8> = [], size: Size = 0 }

// Each pressure is written with the digits that it takes to read back the same bits.
fn Piece.add_row(edit self, room: Hall, sample: Int, pressures: [F32]) {
  label = "{sample + 1},{milliseconds(room, sample).to_fixed(4)}"
  @buffer.grow_to(@size + label.size + pressures.size * (1 + digits.room) + 1, 0)
  edit row = @buffer[@size..]
  row[..label.size].copy_from(label.bytes)

  var at: Size = label.size
  for pressure in pressures {
    edit cell = row[at..at + 1 + digits.room]
    cell[0] = ','
    at += 1 + digits.put(edit cell[1..], pressure)
  }

  row[at] = '\n'
  @size += at + 1
}

// Shares the rows of `samples` among the pieces, and writes them out.
fn fill_pieces(edit pieces: [Piece], room: Hall, first_sample: Int, samples: [F32]) {
  seats = room.seats.size
  rows = samples.size / seats
  share = rows.ceil_div(pieces.size)
  pieces.parallel_each((index, edit piece) => {
    piece.size = 0
    for row in index * share..min((index + 1) * share, rows) {
      piece.add_row(room, first_sample + row, samples.chunk(row, seats))
    }
  })
}

// Runs the solver to its last step, and passes each step's samples to the file and the listener.
pub fn write_pressures<S: Solver>(
  room: Hall,
  steps: Size,
  edit solver: S,
  edit listener: Listener,
  edit out: Writer,
) {
  out.add("step,time_ms,{room.seats.map(seat => seat.name).join(",")}\n")

  seats = room.seats.size
  var filled = List.filled(pieces_per_batch, Piece {}), spare = copy filled
  var samples = List<F32>(), first_sample = 0
  while first_sample < steps {
    samples.clear()
    while samples.size < pieces_per_batch * samples_per_piece
        and first_sample + samples.size / seats < steps {
      solver.advance(edit samples)
    }

    // One core saves the last batch while the others work on this one.
    _ = parallel.both_complete(
      () => for piece in filled { out.add(piece.buffer[..piece.size]) },
      () => {
        fill_pieces(edit spare, room, first_sample, samples)
        for row in samples.chunks(seats) { listener.hear(row) }
      },
    )

    swap(edit filled, edit spare)
    first_sample += samples.size / seats
  }

  for piece in filled { out.add(piece.buffer[..piece.size]) }
}

type Arrival { milliseconds: F64, pressure: F32 }

// The level against the direct sound at 1 meter, which is 1 pascal.
fn Arrival.decibels(self) -> F64 { 20.0 * F64(@pressure.abs()).log10() }

pub type SeatArrivals { name: Text, strongest: List<Arrival> }

// Listens for each seat's `count` strongest arrivals.
pub fn new_listener(room: Hall, steps: Size, count: Size) -> Listener {
  // Half a period covers the pulse's side lobes, which are 0.39 of one from its peak.
  half_period = (F64(room.scale.rate) / room.pulse_hertz / 2.0).ceil()
  Listener(room.seats.size, steps, half_period.to_int_clamped(0, steps), count)
}

pub fn list_arrivals(room: Hall, listener: Listener) -> List<SeatArrivals> {
  List.filled_by(room.seats.size, seat => {
    strongest = listener.strongest(seat).map(peak => {
      Arrival { milliseconds: milliseconds(room, peak.sample), pressure: peak.pressure }
    })

    SeatArrivals { name: room.seats[seat].name, strongest }
  })
}

pub fn arrivals_csv(seats: [SeatArrivals]) -> Text {
  var text = "seat,time_ms,level_db,pressure_pa\n"
  for seat in seats {
    for arrival in seat.strongest {
      text.add("{seat.name},{arrival.milliseconds.to_fixed(4)},")
      text.add("{arrival.decibels().to_fixed(2)},{arrival.pressure}\n")
    }
  }

  text
}

// A line for each seat, for a person to read.
pub fn summary(seats: [SeatArrivals]) -> Text {
  var rows = List<List<Text>>()
  for seat in seats {
    var row: List<Text> = [seat.name]
    for arrival in seat.strongest {
      time = arrival.milliseconds.to_fixed(1).pad_start(6)
      row.push("{time} ms {arrival.decibels().to_fixed(1).pad_start(5)} dB")
    }

    if seat.strongest.is_empty() { row.push("no arrivals") }
    rows.push(row)
  }

  unicode.format_table(rows, [])
}

const cells_per_band = 1 << 17

// NumPy's .npy format, version 1.0, whose header is padded to a multiple of 64 bytes.
pub fn write_field<S: Solver>(region: Region, solver: S, edit out: Writer) {
  shape = "({region.z.size()}, {region.y.size()}, {region.x.size()})"
  header = "\{'descr': '<f4', 'fortran_order': False, 'shape': {shape}}".pad_end(117) + "\n"
  out.add([0x93])
  out.add("NUMPY")
  out.add([1, 0])
  out.add(u16(header.size).le_bytes())
  out.add(header)

  // One core gathers a band of rows while another saves the last.
  bands = Cuts { length: region.y.size(), side: cells_per_band.ceil_div(region.x.size()) }
  var buffers = List.filled(2, List<u8>())
  _ = buffers.pipeline(
    bands.count() * region.z.size(),
    (band, edit bytes) => {
      rows = bands.piece(band % bands.count())
      size = 4 * rows.size() * region.x.size()
      bytes.truncate(size)
      bytes.grow_to(size, 0)
      solver.copy_field(rows, band / bands.count(), edit bytes)
      true
    },
    (_, edit bytes) => out.add(bytes),
  )
}
