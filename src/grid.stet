// Turns a hall into the two numbers that each cell's update needs:
//
// - `open_faces` counts the cell's neighbors that are air, plus a very small leak.
// - `gain` is nearly 1 in air, less beside an absorbing surface, and 0 in a solid cell, whose
//   pressure therefore stays 0.
//
// A hall is made of boxes, so most rows along x are alike. Each kind of row is stored once, which
// keeps these numbers in cache and leaves the memory traffic to the pressures.
part proofs/grid

import ./hall { Absorption, Block, Hall }
import ./scale { Scale }
import ./space { Region, Span }

// Rows are padded with solid cells to a multiple of this, so they can be read in whole vectors.
pub const lanes = 16

// Without these two, nothing would hold back the rounding errors in a rigid hall, and over millions
// of steps its mean pressure would drift without limit.
//
// `air_loss` is the share of its pressure that a wave loses in crossing a cell. With 25 cm cells
// that's 0.35 dB a kilometer, about what real air takes from a low note. `leak` opens each cell a
// little to the still air outside, which with 25 cm cells only matters below 1 Hz.
const air_loss = 0.00001
const leak: F32 = 1.0 / 262_144.0

// That wave changes sign from each cell to the next, and it grows if this product reaches 4.
pub proof fn the_shortest_wave_is_stable(grid_scale: Scale) {
  claim F64(grid_scale.coupling()) * (12.0 + F64(leak)) < 4.0
}

pub type Grid {
  pub readonly region: Region,
  pub readonly coupling: F32,
  pub readonly open_faces: List<F32>,
  pub readonly gains: List<F32>,
  row_starts: List<Int>,
}
  claim @region.is_grid(), 0.0 < @coupling < 1.0

pub spec fn Grid.start_of(self, y: Int, z: Int) -> Int {
  @row_starts.get(z * @region.y.end + y) else 0
}

pub spec fn Grid.open_faces_at(self, x: Int, y: Int, z: Int) -> F32 {
  @open_faces.get(@start_of(y, z) + x) else 0.0
}

pub spec fn Grid.gain_at(self, x: Int, y: Int, z: Int) -> F32 {
  @gains.get(@start_of(y, z) + x) else 0.0
}

// Where the row's first cell is in `open_faces` and `gains`.
pub fn Grid.row_start(self, y: Int, z: Int) -> Int { @row_starts[z * @region.y.end + y] }

pub fn Grid.new(room: Hall) -> Grid {
  claim result.region == room.region, identical(result.coupling, room.scale.coupling())
  claim result.is_of(solids_in(room)), result.is_padded()

  (region, solids) = (room.region, solids_in(room))
  var grid = Grid {
    region,
    coupling: room.scale.coupling(),
    open_faces: [],
    gains: [],
    row_starts: [],
  }

  // A row is decided by which solids cross it and the four rows around it.
  var known = Map<List<List<Int>>, Int>(), levels = Levels(solids, region.y.end, 0)
  for row in 0..region.y.end * region.z.end {
    invariant grid.region == region, identical(grid.coupling, room.scale.coupling())
    invariant grid.open_faces.size == grid.gains.size,
      grid.gains.size % lanes == 0,
      grid.row_starts.size == row
    invariant levels.are_of(solids, region.y.end)
    invariant every kind, start in known { grid.has_kind(solids, start, kind) }
    invariant every done, start in grid.row_starts {
      grid.has_row_of(solids, start, done % region.y.end, done / region.y.end)
    }

    (y, z) = (row % region.y.end, row / region.y.end)
    if levels.z != z { levels = Levels(solids, region.y.end, z) }
    crossings: List<List<Int>> = [
      levels.here[y + 1],
      levels.here[y],
      levels.here[y + 2],
      levels.below[y + 1],
      levels.above[y + 1],
    ]

    if not known.has(crossings) {
      known[crossings] = grid.gains.size
      grid.add_row(solids, crossings)
    }

    prove grid.has_kind(solids, known[crossings], crossings)
    prove every x in 0..grid.padded_length() {
      identical(surroundings_along(solids, crossings, x), surroundings(solids, x, y, z))
    }

    prove grid.has_row_of(solids, known[crossings], y, z)
    grid.row_starts.push(known[crossings])
  }

  prove every z in 0..region.z.end {
    every y in 0..region.y.end { grid.has_row_of(solids, grid.start_of(y, z), y, z) }
  } by {
    row = z * region.y.end + y
    prove 0 <= row < grid.row_starts.size and row % region.y.end == y and row / region.y.end == z
  }

  proof padding_is_solid(grid, solids)
  grid
}

// The walls and then the blocks. Where two overlap, the later one counts.
pub fn solids_in(room: Hall) -> List<Block> {
  claim material(result, room.source.x, room.source.y, room.source.z) is none

  solids = wall_blocks(room) + room.blocks
  proof air_has_no_material(solids, room.source.x, room.source.y, room.source.z)
  solids
}

// The walls, as blocks that are one cell thick and lie just outside the hall.
fn wall_blocks(room: Hall) -> List<Block> {
  region = room.region
  below = Span { start: -1, end: 0 }
  sides = [
    Region { ..region, x: below },
    Region { ..region, x: Span { start: region.x.end, end: region.x.end + 1 } },
    Region { ..region, y: below },
    Region { ..region, y: Span { start: region.y.end, end: region.y.end + 1 } },
    Region { ..region, z: below },
    Region { ..region, z: Span { start: region.z.end, end: region.z.end + 1 } },
  ]

  List.filled_by(6, wall => Block { region: sides[wall], absorption: room.walls[wall] })
}

// For each row at height `z`, from y = -1 to y = width, the solids that cross it. A curved surface
// takes thousands of blocks, so each is handed to its rows, and no row searches them all.
fn solids_crossing(solids: [Block], width: Int, z: Int) -> List<List<Int>> {
  require width >= 0
  claim is_level(solids, width, result, z)

  var level = List.filled(width + 2, List<Int>())
  for index, solid in solids {
    invariant every at, crossing in level { is_crossing(solids, index, crossing, at - 1, z) }

    if not solid.region.z.has(z) { continue }
    for y in solid.region.y.start..solid.region.y.end { level[y + 1].push(index) }
  }

  level
}

// The solids that cross the rows at height `z`, and those just below and above them.
data Levels { z: Int, below: List<List<Int>>, here: List<List<Int>>, above: List<List<Int>> }

fn Levels.new(solids: [Block], width: Int, z: Int) -> Levels {
  claim result.z == z, result.are_of(solids, width)

  Levels {
    z,
    below: solids_crossing(solids, width, z - 1),
    here: solids_crossing(solids, width, z),
    above: solids_crossing(solids, width, z + 1),
  }
}

// How readily a surface gives way to pressure: 0 if it's rigid, and 1 if it matches air.
pub type Admittance = F64 where 0.0 <= it <= 1.0

pub fn admittance(absorption: Absorption) -> Admittance {
  claim never panics

  reflection = (1.0 - absorption).sqrt()
  (1.0 - reflection) / (1.0 + reflection)
}

// The admittance of each solid cell in a row, and none for air, from x = -1 to x = length.
fn admittances(solids: [Block], crossing: [Int], length: Int) -> List<Admittance?> {
  claim result.size == max(length + 2, 0),
    every at, found in result { identical(found, along(solids, crossing, at - 1)) }

  var row = List<Admittance?>.filled(length + 2, none)
  for index in crossing {
    solid = solids[index]
    row[solid.region.x.start + 1..solid.region.x.end + 1].fill(admittance(solid.absorption))
  }

  row
}

pub data Weights { open_faces: F32, gain: F32 }

// `neighbors` are the admittances in front of the cell, behind it, to its left and right, and below
// and above it. Each is none for air.
pub fn Weights.new(coupling: F32, is_air: Bool, neighbors: [Admittance?; 6]) -> Weights {
  claim 0.0 <= result.open_faces <= 7.0, is_air or identical(result.gain, F32(0))

  // A gain above 1 would add energy.
  claim if 0.0 < coupling < 1.0 { 0.0 <= result.gain <= 1.0 }

  courant = F64(coupling).sqrt()
  var loss = air_loss * courant
  for at, neighbor in neighbors {
    invariant if 0.0 < coupling < 1.0 { 0.0 <= loss <= F64(at) + 1.0 }

    if neighbor is some(surface) { loss += surface * courant / 2.0 }
  }

  Weights {
    open_faces: F32(neighbors.count(neighbor => neighbor is none)) + leak,
    gain: if is_air { F32(1.0 / (1.0 + loss)) } else { 0.0 },
  }
}

// Stores a new kind of row, given the solids that cross it and then the four rows around it.
fn Grid.add_row(edit self, solids: [Block], crossings: [List<Int>]) {
  proved require crossings.size == 5, @open_faces.size == @gains.size, @gains.size % lanes == 0
  claim @extends(old self), @open_faces.size == @gains.size, @gains.size % lanes == 0
  claim @has_kind(solids, (old @gains).size, crossings)

  rows = crossings.map(crossing => admittances(solids, crossing, @region.x.end))
  spec start = @gains.size
  for at in 1..@region.x.end + 1 {
    invariant @extends(old self), @gains.size == start + at - 1, @open_faces.size == @gains.size
    invariant every x in 0..at - 1 {
      @has_cell(start, x, surroundings_along(solids, crossings, x).weights(@coupling))
    }

    neighbors = [
      rows[0][at - 1],
      rows[0][at + 1],
      rows[1][at],
      rows[2][at],
      rows[3][at],
      rows[4][at],
    ]

    weights = Weights(@coupling, rows[0][at] is none, neighbors)
    @open_faces.push(weights.open_faces)
    @gains.push(weights.gain)
  }

  @open_faces.grow_to(@open_faces.size.round_up(lanes), 0.0)
  @gains.grow_to(@gains.size.round_up(lanes), 0.0)
}
