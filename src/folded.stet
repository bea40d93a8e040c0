// The grid of grid.stet, with its rows running across the hall and *folded* into vectors.
//
// A row of `n` vectors is cut into 16 runs of `n` cells, and each run gets one lane of all of them.
// So the cells on either side of a vector's cells are simply the vectors before and after it, and
// every load is aligned. Only at a row's ends do the neighbors come from the next lane over. The
// cells that pad a row are solid.
part proofs/folded

import ./grid { Admittance, Surroundings, Weights, lanes }
import ./hall { Block, Hall }
import ./space { Region, Span, max_cells }

pub type Vector = [F32; lanes]
pub const silent: Vector = [0.0; lanes]

// A count of vectors, or a position among them.
pub type Offset = Int where 0 <= it < 1 << 48

// Where a cell is in its row.
pub data Place { vector: Int, lane: Int }

pub fn row_size(region: Region) -> Offset { region.y.size().ceil_div(lanes) }

// The start of a row that has no air in it. Its pressures stay 0, so it needs no work.
pub const solid_row = 0

pub type FoldedGrid {
  pub readonly region: Region,
  pub readonly coupling: F32,
  pub readonly row_size: Offset,
  // Each kind of row, as its open faces and then its gains.
  pub readonly weights: List<Vector>,
  row_starts: List<Offset>,
}
  claim @region.is_grid(), lanes * (@row_size - 1) < @region.y.end <= lanes * @row_size
  claim 0.0 < @coupling < 1.0
  claim every vector in @weights { is_weight(vector) }
  claim @weights.size >= 2 * @row_size,
    every at in 0..2 * @row_size { identical(@weights[at], silent) }

pub spec fn is_weight(vector: Vector) -> Bool {
  every lane in 0..lanes { 0.0 <= vector[lane] <= 7.0 }
}

pub spec fn FoldedGrid.weight(self, at: Int) -> Vector { @weights.get(at) else silent }

pub spec fn FoldedGrid.start_of(self, x: Int, z: Int) -> Int {
  @row_starts.get(x * @region.z.end + z) else solid_row
}

pub fn FoldedGrid.place(self, y: Int) -> Place {
  Place { vector: y % @row_size, lane: y / @row_size }
}

// Where the rows of plane `x` start in `weights`, from the floor up.
pub fn FoldedGrid.row_starts_at(self, x: Int) -> [Offset] {
  claim result.size == @region.z.end
  claim every z, start in result { start == @start_of(x, z) }

  @row_starts.chunk(x, @region.z.end)
}

pub fn FoldedGrid.gain(self, x: Int, y: Int, z: Int) -> F32 {
  claim identical(result, @gain_at(x, y, z))

  place = @place(y)
  @weights[@row_starts_at(x)[z] + @row_size + place.vector][place.lane]
}

// A solid that a row passes through. A float can't be in a key, so this has its bits.
data Crossing { span: Span, admittance_bits: u64 }

// Numbers the ways in which rows pass through solids, so that rows are quick to compare.
type Profiles { numbers: Map<List<Crossing>, Int> = Map(), crossings: List<List<Crossing>> = [] }
  claim every crossings, number in @numbers { @crossings.get(number) == crossings }

// `solids` are those that reach plane `x`.
fn Profiles.number(edit self, solids: [Block], x: ProofOnly<Int>, z: Int) -> Int {
  proved require every solid in solids { solid.region.x.start <= x < solid.region.x.end }
  claim (old @crossings).is_prefix_of(@crossings), @describes(result, solids, x, z)

  var crossings = List<Crossing>()
  for done, solid in solids {
    invariant every y: Int {
      identical(across(crossings, y), grid.material(solids[..done], x, y, z))
    }

    if solid.region.z.has(z) {
      admittance_bits = grid.admittance(solid.absorption).bits()
      crossings.push(Crossing { span: solid.region.y, admittance_bits })
    }
  }

  number = @numbers.get_or_insert(crossings, @crossings.size)
  if number == @crossings.size { @crossings.push(crossings) }
  number
}

// The profile of each row in plane `x`, from z = -1 to z = height.
fn Profiles.of_plane(edit self, solids: [Block], x: Int, height: Int) -> List<Int> {
  require -1 <= x <= max_cells, height > 0
  claim (old @crossings).is_prefix_of(@crossings), @describe_plane(result, solids, x, height)

  in_plane = solids.filter(solid => solid.region.x.has(x))
  var changes = List.filled(height + 3, false)
  for done, solid in in_plane {
    invariant every each in in_plane[..done] {
      changes.get(each.region.z.start + 1) == true and changes.get(each.region.z.end + 1) == true
    }

    changes[solid.region.z.start + 1] = true
    changes[solid.region.z.end + 1] = true
  }

  var plane: List<Int> = [@number(in_plane, proof_only(x), -1)]
  for z in 0..height + 1 {
    invariant (old @crossings).is_prefix_of(@crossings), @describe_plane(plane, in_plane, x, z - 1)

    proof if not changes[z + 1] {
      prove every y: Int {
        identical(grid.material(in_plane, x, y, z), grid.material(in_plane, x, y, z - 1))
      } by {
        like_the_row_below(in_plane, x, y, z)
      }
    }

    plane.push(if changes[z + 1] { @number(in_plane, proof_only(x), z) } else { plane[z] })
  }

  prove every z in -1..height + 1 {
    every y: Int {
      identical(grid.material(in_plane, x, y, z), grid.material(solids, x, y, z))
    }
  } by {
    others_are_irrelevant(solids, x, y, z)
  }

  plane
}

// The admittance of each solid cell in a row, and none for air, from y = -1 to y = width.
fn Profiles.admittances(self, number: Int, width: Int) -> List<Admittance?> {
  claim 0 <= number < @crossings.size, result.size == max(width + 2, 0)
  claim every at, found in result { identical(found, @material(number, at - 1)) }

  var row = List<Admittance?>.filled(width + 2, none)
  for crossing in @crossings[number] {
    admittance = Admittance(F64.from_bits(crossing.admittance_bits))
    row[crossing.span.start + 1..crossing.span.end + 1].fill(admittance)
  }

  row
}

// Stores a new kind of row, given its profile and then those of the rows in front of it, behind it,
// below it and above it. Returns where it starts.
fn FoldedGrid.add_row(edit self, profiles: Profiles, kind: [Int; 5]) -> Offset {
  claim @extends(old self), @has_kind(profiles, result, kind)

  rows = kind.map(number => profiles.admittances(number, @region.y.end))
  if rows[0].all(cell => cell is not none) { return solid_row }

  start = @weights.size
  @weights.grow_by(2 * @row_size, silent)
  for y in 0..@region.y.end {
    invariant every other in 0..lanes * @row_size {
      y <= other < @region.y.end or @has_cell(start, other, profiles.surroundings(kind, other))
    }

    at = y + 1
    neighbors = [
      rows[1][at],
      rows[2][at],
      rows[0][at - 1],
      rows[0][at + 1],
      rows[3][at],
      rows[4][at],
    ]
    weights = Weights(@coupling, rows[0][at] is none, neighbors)
    prove identical(Surroundings { here: rows[0][at], neighbors }, profiles.surroundings(kind, y))
    place = @place(y)

    @weights[start + place.vector][place.lane] = weights.open_faces
    @weights[start + @row_size + place.vector][place.lane] = weights.gain
  }

  start
}

pub fn FoldedGrid.new(room: Hall) -> FoldedGrid {
  claim result.region == room.region, identical(result.coupling, room.scale.coupling())
  claim result.is_of(grid.solids_in(room))

  (region, solids) = (room.region, grid.solids_in(room))
  height = region.z.end
  var folded = FoldedGrid {
    region,
    coupling: room.scale.coupling(),
    row_size: row_size(region),
    weights: List.filled(2 * row_size(region), silent),
    row_starts: [],
  }

  // A row is decided by its own profile and those of the four rows around it.
  var profiles = Profiles {}, known = Map<[Int; 5], Offset>()
  var front = profiles.of_plane(solids, -1, height), here = profiles.of_plane(solids, 0, height)
  folded.row_starts.reserve_exact(region.x.end * height)
  for x in 0..region.x.end {
    invariant folded.region == region, identical(folded.coupling, room.scale.coupling())
    invariant profiles.describe_plane(front, solids, x - 1, height),
      profiles.describe_plane(here, solids, x, height)
    invariant every kind, start in known { folded.has_kind(profiles, start, kind) }
    invariant folded.row_starts.size == x * height
    invariant every row, start in folded.row_starts {
      folded.has_row_of(solids, start, row / height, row % height)
    }

    spec earlier = profiles
    back = profiles.of_plane(solids, x + 1, height)
    prove every kind, start in known { folded.has_kind(profiles, start, kind) } by {
      kinds_are_kept(folded, earlier, profiles, start, kind)
    }

    for z in 0..height {
      invariant folded.region == region, identical(folded.coupling, room.scale.coupling())
      invariant every kind, start in known { folded.has_kind(profiles, start, kind) }
      invariant folded.row_starts.size == x * height + z
      invariant every row, start in folded.row_starts {
        folded.has_row_of(solids, start, row / height, row % height)
      }

      kind = [here[z + 1], front[z + 1], back[z + 1], here[z], here[z + 2]]
      if not known.has(kind) { known[kind] = folded.add_row(profiles, kind) }
      prove every y in 0..lanes * folded.row_size {
        identical(profiles.surroundings(kind, y), grid.surroundings(solids, x, y, z))
      }

      prove folded.has_row_of(solids, known[kind], x, z)
      prove folded.row_starts.size / height == x and folded.row_starts.size % height == z
      folded.row_starts.push(known[kind])
    }

    (front, here) = (here, back)
  }

  prove every x in 0..region.x.end {
    every z in 0..height { folded.has_row_of(solids, folded.start_of(x, z), x, z) }
  } by {
    row = x * height + z
    prove 0 <= row < folded.row_starts.size and row / height == x and row % height == z
  }

  folded
}
