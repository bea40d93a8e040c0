// Each cell's weights, from its own neighbors and with no sharing of rows.
part of grid

// The admittance of the last solid that fills this cell, or none for air.
pub spec fn material(solids: [Block], x: Int, y: Int, z: Int) -> Admittance? {
  last = solids.last() else return none
  if last.region.contains(x, y, z) {
    admittance(last.absorption)
  } else {
    material(solids[..solids.size - 1], x, y, z)
  }
}

// What a cell and its six neighbors are made of.
pub spec data Surroundings { here: Admittance?, neighbors: [Admittance?; 6] }

pub spec fn surroundings(solids: [Block], x: Int, y: Int, z: Int) -> Surroundings {
  Surroundings {
    here: material(solids, x, y, z),
    neighbors: [
      material(solids, x - 1, y, z),
      material(solids, x + 1, y, z),
      material(solids, x, y - 1, z),
      material(solids, x, y + 1, z),
      material(solids, x, y, z - 1),
      material(solids, x, y, z + 1),
    ],
  }
}

pub spec fn Surroundings.weights(self, coupling: F32) -> Weights {
  Weights(coupling, @here is none, @neighbors)
}

// Whether the row at `start` has these weights in cell `x`, or zeros if `x` only pads the row.
spec fn Grid.has_cell(self, start: Int, x: Int, weights: Weights) -> Bool {
  expected = if x < @region.x.end { weights } else { Weights { open_faces: 0.0, gain: 0.0 } }
  0 <= start + x < min(@open_faces.size, @gains.size)
    and identical(@open_faces[start + x], expected.open_faces)
    and identical(@gains[start + x], expected.gain)
}

pub spec fn Grid.padded_length(self) -> Int { (@region.x.end + lanes - 1) / lanes * lanes }

spec fn Grid.has_row_of(self, solids: [Block], start: Int, y: Int, z: Int) -> Bool {
  every x in 0..@padded_length() {
    @has_cell(start, x, surroundings(solids, x, y, z).weights(@coupling))
  }
}

// Whether each cell has the weights that these solids call for.
pub spec fn Grid.is_of(self, solids: [Block]) -> Bool {
  every z in 0..@region.z.end {
    every y in 0..@region.y.end { @has_row_of(solids, @start_of(y, z), y, z) }
  }
}

// The material at `x` in a row that these solids cross.
spec fn along(solids: [Block], crossing: [Int], x: Int) -> Admittance? {
  index = crossing.last() else return none
  if solids.get(index) is some(solid) and solid.region.x.start <= x < solid.region.x.end {
    admittance(solid.absorption)
  } else {
    along(solids, crossing[..crossing.size - 1], x)
  }
}

// Whether it lists those of the first `count` solids that cross this row.
spec fn is_crossing(solids: [Block], count: Int, crossing: [Int], y: Int, z: Int) -> Bool {
  0 <= count <= solids.size and every x: Int {
    identical(along(solids, crossing, x), material(solids[..count], x, y, z))
  }
}

spec fn is_level(solids: [Block], width: Int, level: [List<Int>], z: Int) -> Bool {
  level.size == width + 2
    and every at, crossing in level { is_crossing(solids, solids.size, crossing, at - 1, z) }
}

spec fn Levels.are_of(self, solids: [Block], width: Int) -> Bool {
  is_level(solids, width, @below, @z - 1)
    and is_level(solids, width, @here, @z)
    and is_level(solids, width, @above, @z + 1)
}

spec fn surroundings_along(solids: [Block], crossings: [List<Int>], x: Int) -> Surroundings {
  require crossings.size == 5

  Surroundings {
    here: along(solids, crossings[0], x),
    neighbors: [
      along(solids, crossings[0], x - 1),
      along(solids, crossings[0], x + 1),
      along(solids, crossings[1], x),
      along(solids, crossings[2], x),
      along(solids, crossings[3], x),
      along(solids, crossings[4], x),
    ],
  }
}

// Whether the row at `start` is the kind that these crossings make.
spec fn Grid.has_kind(self, solids: [Block], start: Int, crossings: [List<Int>]) -> Bool {
  crossings.size == 5 and every x in 0..@padded_length() {
    @has_cell(start, x, surroundings_along(solids, crossings, x).weights(@coupling))
  }
}

// Whether it's `was`, with more kinds of row.
spec fn Grid.extends(self, was: Grid) -> Bool {
  @region == was.region
    and identical(@coupling, was.coupling)
    and @row_starts == was.row_starts
    and was.gains.size <= @gains.size
    and was.open_faces.size <= @open_faces.size
    and identical(@gains[..was.gains.size], was.gains)
    and identical(@open_faces[..was.open_faces.size], was.open_faces)
}

pub proof fn air_has_no_material(solids: [Block], x: Int, y: Int, z: Int) {
  require every solid in solids { not solid.region.contains(x, y, z) }
  claim material(solids, x, y, z) is none

  if solids.size > 0 { air_has_no_material(solids[..solids.size - 1], x, y, z) }
}

// Whether the cells that pad each row are solid.
pub spec fn Grid.is_padded(self) -> Bool {
  every z in 0..@region.z.end {
    every y in 0..@region.y.end {
      every x in @region.x.end..@padded_length() {
        identical(@open_faces_at(x, y, z), F32(0)) and identical(@gain_at(x, y, z), F32(0))
      }
    }
  }
}

pub proof fn padding_is_solid(plain: Grid, solids: [Block]) {
  require plain.is_of(solids)
  claim plain.is_padded()
}
