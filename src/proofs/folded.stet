// Why the folded grid's shared rows give each cell its own weights.
part of folded

// Whether the row at `start` is right for a cell at `y` that has these surroundings.
pub spec fn FoldedGrid.has_cell(self, start: Int, y: Int, cell: Surroundings) -> Bool {
  require 0 <= y < lanes * @row_size

  (k, lane, weights) = (y % @row_size, y / @row_size, cell.weights(@coupling))
  (open_faces, gain) = (@weight(start + k)[lane], @weight(start + @row_size + k)[lane])
  0 <= start
    and start + 2 * @row_size <= @weights.size
    and if y >= @region.y.end {
      identical(gain, F32(0))
    } else if start == solid_row {
      cell.here is not none
    } else {
      identical(open_faces, weights.open_faces) and identical(gain, weights.gain)
    }
}

pub spec fn FoldedGrid.has_row_of(self, solids: [Block], start: Int, x: Int, z: Int) -> Bool {
  every y in 0..lanes * @row_size { @has_cell(start, y, grid.surroundings(solids, x, y, z)) }
}

// Whether each cell has the weights that these solids call for.
pub spec fn FoldedGrid.is_of(self, solids: [Block]) -> Bool {
  every x in 0..@region.x.end {
    every z in 0..@region.z.end { @has_row_of(solids, @start_of(x, z), x, z) }
  }
}

// The material at `y` in a row that has these crossings.
spec fn across(crossings: [Crossing], y: Int) -> Admittance? {
  last = crossings.last() else return none
  if last.span.start <= y < last.span.end {
    Admittance.of(F64.from_bits(last.admittance_bits))
  } else {
    across(crossings[..crossings.size - 1], y)
  }
}

spec fn Profiles.material(self, number: Int, y: Int) -> Admittance? {
  if @crossings.get(number) is some(crossings) { across(crossings, y) } else { none }
}

// Whether it's the number of this row's profile.
spec fn Profiles.describes(self, number: Int, solids: [Block], x: Int, z: Int) -> Bool {
  0 <= number < @crossings.size and every y: Int {
    identical(@material(number, y), grid.material(solids, x, y, z))
  }
}

spec fn Profiles.describe_plane(
  self,
  numbers: [Int],
  solids: [Block],
  x: Int,
  height: Int,
) -> Bool {
  numbers.size == height + 2
    and every at, number in numbers { @describes(number, solids, x, at - 1) }
}

spec fn Profiles.surroundings(self, kind: [Int; 5], y: Int) -> Surroundings {
  Surroundings {
    here: @material(kind[0], y),
    neighbors: [
      @material(kind[1], y),
      @material(kind[2], y),
      @material(kind[0], y - 1),
      @material(kind[0], y + 1),
      @material(kind[3], y),
      @material(kind[4], y),
    ],
  }
}

// Whether the row at `start` is the kind that these five profiles make.
spec fn FoldedGrid.has_kind(self, profiles: Profiles, start: Int, kind: [Int; 5]) -> Bool {
  (every number in kind { 0 <= number < profiles.crossings.size })
    and every y in 0..lanes * @row_size { @has_cell(start, y, profiles.surroundings(kind, y)) }
}

// Whether it's `was`, with more kinds of row.
spec fn FoldedGrid.extends(self, was: FoldedGrid) -> Bool {
  @region == was.region
    and identical(@coupling, was.coupling)
    and @row_starts == was.row_starts
    and was.weights.size <= @weights.size
    and identical(@weights[..was.weights.size], was.weights)
}

// Only the solids that reach a plane matter to it.
proof fn others_are_irrelevant(solids: [Block], x: Int, y: Int, z: Int) {
  require -1 <= x <= max_cells
  claim identical(
    grid.material(solids.filter(solid => solid.region.x.has(x)), x, y, z),
    grid.material(solids, x, y, z),
  )

  if solids.last() is some(last) { others_are_irrelevant(solids[..solids.size - 1], x, y, z) }
}

// A row is like the one below it, unless a solid starts or ends between them.
proof fn like_the_row_below(solids: [Block], x: Int, y: Int, z: Int) {
  require every solid in solids { solid.region.z.start != z and solid.region.z.end != z }
  claim identical(grid.material(solids, x, y, z), grid.material(solids, x, y, z - 1))

  if solids.size > 0 { like_the_row_below(solids[..solids.size - 1], x, y, z) }
}

proof fn kinds_are_kept(
  folded: FoldedGrid,
  was: Profiles,
  profiles: Profiles,
  start: Int,
  kind: [Int; 5],
) {
  require folded.has_kind(was, start, kind), was.crossings.is_prefix_of(profiles.crossings)
  claim folded.has_kind(profiles, start, kind)
}

pub spec fn FoldedGrid.gain_at(self, x: Int, y: Int, z: Int) -> F32 {
  @weight(@start_of(x, z) + @row_size + y % @row_size).get(y / @row_size) else 0.0
}
