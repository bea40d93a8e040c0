// Writes a solution in the formats that README.md describes.
import io
import unicode
import ./arrivals { Listener }
import ./digits
import ./hall { Hall }
import ./simulation { Solution }
import ./space { Region }

fn milliseconds(room: Hall, sample: Int) -> F64 { 1000.0 * simulation.sample_seconds(room, sample) }

// Each pressure is written with the digits that it takes to read back the same bits.
pub fn write_pressures(room: Hall, solution: Solution, steps: Size, add: fn([u8]) fails io.Error) {
  add("step,time_ms,{room.seats.map(seat => seat.name).join(",")}\n")
  var row = List.filled(room.seats.size * (1 + digits.room), u8(0))
  for sample in 0..steps {
    add("{sample + 1},{milliseconds(room, sample).to_fixed(4)}")
    var at = 0
    for recording in solution.recordings {
      row[at] = ','
      at += 1 + digits.put(edit row[at + 1..at + 1 + digits.room], recording[sample])
    }

    add(row[..at])
    add("\n")
  }
}

type Arrival { milliseconds: F64, pressure: F32 }

// The level against the direct sound at 1 meter, which is 1 pascal.
fn Arrival.decibels(self) -> F64 { 20.0 * F64(@pressure.abs()).log10() }

pub type SeatArrivals { name: Text, strongest: List<Arrival> }

// Listens for each seat's `count` strongest arrivals.
pub fn new_listener(room: Hall, steps: Size, count: Size) -> Listener {
  // Half a period covers the pulse's side lobes, which are 0.39 of one from its peak.
  half_period = (F64(room.scale.rate) / room.pulse_hertz / 2.0).ceil()
  Listener(room.seats.size, steps, half_period.to_int_clamped(0, steps), count)
}

pub fn list_arrivals(room: Hall, listener: Listener) -> List<SeatArrivals> {
  List.filled_by(room.seats.size, seat => {
    strongest = listener.strongest(seat).map(peak => {
      Arrival { milliseconds: milliseconds(room, peak.sample), pressure: peak.pressure }
    })

    SeatArrivals { name: room.seats[seat].name, strongest }
  })
}

pub fn arrivals_csv(seats: [SeatArrivals]) -> Text {
  var text = "seat,time_ms,level_db,pressure_pa\n"
  for seat in seats {
    for arrival in seat.strongest {
      text.add("{seat.name},{arrival.milliseconds.to_fixed(4)},")
      text.add("{arrival.decibels().to_fixed(2)},{arrival.pressure}\n")
    }
  }

  text
}

// A line for each seat, for a person to read.
pub fn summary(seats: [SeatArrivals]) -> Text {
  var rows = List<List<Text>>()
  for seat in seats {
    var row: List<Text> = [seat.name]
    for arrival in seat.strongest {
      time = arrival.milliseconds.to_fixed(1).pad_start(6)
      row.push("{time} ms {arrival.decibels().to_fixed(1).pad_start(5)} dB")
    }

    if seat.strongest.is_empty() { row.push("no arrivals") }
    rows.push(row)
  }

  unicode.format_table(rows, [])
}

// NumPy's .npy format, version 1.0, whose header is padded to a multiple of 64 bytes.
pub fn write_field(region: Region, field: [F32], add: fn([u8]) fails io.Error) {
  shape = "({region.z.size()}, {region.y.size()}, {region.x.size()})"
  header = "\{'descr': '<f4', 'fortran_order': False, 'shape': {shape}}".pad_end(117) + "\n"
  add([0x93])
  add("NUMPY")
  add([1, 0])
  add(u16(header.size).le_bytes())
  add(header)

  var bytes = List<u8>()
  for piece in field.chunks(16_384) {
    bytes.clear()
    for pressure in piece { bytes.put_le32(pressure.bits()) }
    add(bytes)
  }
}
