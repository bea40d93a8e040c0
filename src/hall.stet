// A hall, measured in cells: a box of air with solid blocks in it, a source and some seats.
import ./scale { Scale }
import ./space { Cell, Region }

// The share of a head-on wave's energy that a surface takes. A negative one would add energy.
pub type Absorption = F64 where 0.0 <= it <= 1.0

// The stage is at the front, where x is 0. y is 0 at the left wall, and z is 0 at the floor.
pub type Wall = front | back | left | right | floor | ceiling

pub data Block { region: Region, absorption: Absorption }

// `line` is where the description gives it.
pub data Seat { name: Text, cell: Cell, line: Int }

// A seat's name heads its column of pressure.csv. These columns come first, so no seat may take
// their names.
pub const leading_columns: List<Text> = ["step", "time_ms"]

pub data Hall {
  scale: Scale,
  region: Region,
  walls: [Absorption; 6],  // These are in the order of Wall's cases.
  blocks: List<Block>,     // Where two overlap, the later one counts.
  source: Cell,
  pulse_hertz: F64,
  seats: List<Seat>,
}
  where region.is_grid()
    and region.has(source)
    and seats.all(seat => region.has(seat.cell))
    and not blocks.any(block => block.region.has(source))
