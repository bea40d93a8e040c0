// What a solver is given, and what it returns.
import math { pi }
import ./grid { Grid }
import ./hall { Hall }
import ./space { Cell }

// A smaller pressure is stored as 0. Otherwise the faint edge of a wave, and the end of its decay,
// would be subnormal numbers, which are many times slower on some processors.
pub const silence: F32 = 1e-20

pub data Problem {
  grid: Grid,
  steps: Size,
  source: Cell,
  pulse: List<F32>,  // What each of the first steps adds to the source's cell.
  seats: List<Cell>,
} where grid.region.has(source) and seats.all(cell => grid.region.has(cell))

pub data Solution {
  field: List<F32>,  // The pressures after the last step, in the order of `Region.index_of`.
  recordings: List<List<F32>>,  // For each seat, its pressure after each step.
}

// How long after the start the pulse peaks. By then it has risen from 10⁻⁸ of its height.
fn peak_seconds(room: Hall) -> F64 { 1.5 / room.pulse_hertz }

// When a recording's sample was taken, in seconds since the pulse's peak left the source.
pub fn sample_seconds(room: Hall, sample: Int) -> F64 {
  room.scale.seconds(sample + 1) - peak_seconds(room)
}

// What each of the first steps adds to the source's cell, whose gain is given.
pub fn pulse(room: Hall, gain: F32, steps: Size) -> List<F32> {
  // In open air, this gives a peak of 1 pascal at 1 meter.
  strength = 4.0 * pi * F64(room.scale.coupling()) * F64(gain) / room.scale.cell_meters()

  // The pulse is a Ricker wavelet. It adds no air overall, which a closed hall would keep for good.
  var pushes = List<F32>()
  for step in 0..steps {
    seconds = room.scale.seconds(step) - peak_seconds(room)
    if seconds > peak_seconds(room) { break }
    phase = (pi * room.pulse_hertz * seconds).powi(2)
    pushes.push(F32(strength * (1.0 - 2.0 * phase) * (-phase).exp()))
  }

  pushes
}

pub fn Problem.new(room: Hall, steps: Size) -> Problem {
  claim result.grid.region == room.region, identical(result.grid.coupling, room.scale.coupling())
  claim result.grid.is_of(grid.solids_in(room)), result.steps == steps, result.source == room.source
  claim result.grid.is_padded()
  claim result.seats.size == room.seats.size,
    every seat, cell in result.seats { cell == room.seats[seat].cell }
  claim identical(
    result.pulse,
    pulse(room, result.grid.gain_at(room.source.x, room.source.y, room.source.z), steps),
  )

  (layout, source) = (Grid(room), room.source)
  gain = layout.gains[layout.row_start(source.y, source.z) + source.x]
  seats = room.seats.map(seat => seat.cell)
  Problem { grid: layout, steps, source, pulse: pulse(room, gain, steps), seats }
}
