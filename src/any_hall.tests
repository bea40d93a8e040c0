// Makes up small, awkward halls for tests with generated inputs.
import sim
import ./hall { Absorption, Block, Hall, Seat }
import ./scale { Scale }
import ./space { Cell, Region, Span }

fn any_absorption() -> Absorption { sim.one_of([0.0, 0.05, 0.5, 1.0]) }

fn any_span(within: Span) -> Span {
  start = Sim.below(within.end)
  Span { start, end: start + 1 + Sim.below(within.end - start) }
}

fn any_cell(within: Region) -> Cell {
  Cell { x: Sim.below(within.x.end), y: Sim.below(within.y.end), z: Sim.below(within.z.end) }
}

// Its length may be under one vector or over three.
pub fn generate() -> Hall {
  furnish(Region.of_size(1 + Sim.below(52), 1 + Sim.below(8), 1 + Sim.below(8)))
}

// Its width may be under one vector or over five.
pub fn generate_wide() -> Hall {
  width = sim.one_of([1, 2, 16, 17, 32, 1 + Sim.below(90)])
  furnish(Region.of_size(1 + Sim.below(20), width, 1 + Sim.below(6)))
}

// Its blocks may overlap, and its seats may share a cell with each other or with the source.
pub fn furnish(region: Region) -> Hall {
  source = any_cell(region)
  var seats: List<Seat> = [Seat { name: "source", cell: source, line: 1 }]
  for number in 0..Sim.below(5) {
    seats.push(Seat { name: "s{number}", cell: any_cell(region), line: 2 + number })
  }

  var blocks = List<Block>()
  for _ in 0..Sim.below(5) {
    filled = Region { x: any_span(region.x), y: any_span(region.y), z: any_span(region.z) }
    if not seats.any(seat => filled.has(seat.cell)) {
      blocks.push(Block { region: filled, absorption: any_absorption() })
    }
  }

  var walls: [Absorption; 6] = [0.0; 6]
  for edit wall in walls { wall = any_absorption() }

  grid_scale = Scale(250, 343_000, sim.one_of([2377, 3000, 6860])) catch _ {
    panic("these rates are stable")
  }

  Hall { scale: grid_scale, region, walls, blocks, source, pulse_hertz: 171.5, seats }
}
