// The grid of grid.stet, with its rows running across the hall and *folded* into vectors.
//
// A row of `n` vectors is cut into 16 runs of `n` cells, and each run gets one lane of all of them.
// So the cells on either side of a vector's cells are simply the vectors before and after it, and
// every load is aligned. Only at a row's ends do the neighbors come from the next lane over. The
// cells that pad a row are solid.
import ./grid { Admittance, Weights, lanes }
import ./hall { Block, Hall }
import ./space { Region, Span }

pub type Vector = [F32; lanes]
pub const silent: Vector = [0.0; lanes]

// A count of vectors, or a position among them.
pub type Offset = Int where 0 <= it < 1 << 48

// Where a cell is in its row.
pub data Place { vector: Int, lane: Int }

pub fn row_size(region: Region) -> Offset { region.y.size().ceil_div(lanes) }

// The start of a row that has no air in it. Its pressures stay 0, so it needs no work.
pub const solid_row = 0

pub type FoldedGrid {
  pub readonly region: Region,
  pub readonly coupling: F32,
  pub readonly row_size: Offset,
  // Each kind of row, as its open faces and then its gains.
  pub readonly weights: List<Vector>,
  row_starts: List<Offset>,
}
  claim @region.is_grid(), lanes * (@row_size - 1) < @region.y.end <= lanes * @row_size
  claim 0.0 < @coupling < 1.0
  claim every vector in @weights { is_weight(vector) }

pub spec fn is_weight(vector: Vector) -> Bool {
  every lane in 0..lanes { 0.0 <= vector[lane] <= 7.0 }
}

pub spec fn FoldedGrid.weight(self, at: Int) -> Vector { @weights.get(at) else silent }

pub spec fn FoldedGrid.start_of(self, x: Int, z: Int) -> Int {
  @row_starts.get(x * @region.z.end + z) else solid_row
}

pub fn FoldedGrid.place(self, y: Int) -> Place {
  Place { vector: y % @row_size, lane: y / @row_size }
}

// Where the rows of plane `x` start in `weights`, from the floor up.
pub fn FoldedGrid.row_starts_at(self, x: Int) -> [Offset] {
  claim result.size == @region.z.end
  claim every z, start in result { start == @start_of(x, z) }

  @row_starts.chunk(x, @region.z.end)
}

pub fn FoldedGrid.gain(self, x: Int, y: Int, z: Int) -> F32 {
  place = @place(y)
  @weights[@row_starts_at(x)[z] + @row_size + place.vector][place.lane]
}

// A solid that a row passes through. A float can't be in a key, so this has its bits.
data Crossing { span: Span, admittance_bits: u64 }

// Numbers the ways in which rows pass through solids, so that rows are quick to compare.
type Profiles { numbers: Map<List<Crossing>, Int> = Map(), crossings: List<List<Crossing>> = [] }

fn Profiles.number(edit self, solids: [Block], z: Int) -> Int {
  crossings = solids.filter(solid => solid.region.z.has(z)).map(solid => {
    Crossing { span: solid.region.y, admittance_bits: grid.admittance(solid.absorption).bits() }
  })

  number = @numbers.get_or_insert(crossings, @crossings.size)
  if number == @crossings.size { @crossings.push(crossings) }
  number
}

// The profile of each row in plane `x`, from z = -1 to z = height.
fn Profiles.of_plane(edit self, solids: [Block], x: Int, height: Int) -> List<Int> {
  in_plane = solids.filter(solid => solid.region.x.has(x))
  var changes = List.filled(height + 3, false)
  for solid in in_plane {
    changes[solid.region.z.start + 1] = true
    changes[solid.region.z.end + 1] = true
  }

  var plane: List<Int> = [@number(in_plane, -1)]
  for z in 0..=height {
    plane.push(if changes[z + 1] { @number(in_plane, z) } else { plane[z] })
  }

  plane
}

// The admittance of each solid cell in a row, and none for air, from y = -1 to y = width.
fn Profiles.admittances(self, number: Int, width: Int) -> List<Admittance?> {
  var row = List<Admittance?>.filled(width + 2, none)
  for crossing in @crossings[number] {
    row[crossing.span.start + 1..crossing.span.end + 1].fill(
      F64.from_bits(crossing.admittance_bits)
    )
  }

  row
}

// Stores a new kind of row, given its admittances and then those of the rows in front of it, behind
// it, below it and above it. Returns where it starts.
fn FoldedGrid.add_row(edit self, rows: [List<Admittance?>]) -> Offset {
  if rows[0].all(cell => cell is not none) { return solid_row }

  start = @weights.size
  @weights.grow_by(2 * @row_size, silent)
  for at in 1..=@region.y.end {
    neighbors = [
      rows[1][at],
      rows[2][at],
      rows[0][at - 1],
      rows[0][at + 1],
      rows[3][at],
      rows[4][at],
    ]
    weights = Weights(@coupling, rows[0][at] is none, neighbors)
    place = @place(at - 1)
    @weights[start + place.vector][place.lane] = weights.open_faces
    @weights[start + @row_size + place.vector][place.lane] = weights.gain
  }

  start
}

pub fn FoldedGrid.new(room: Hall) -> FoldedGrid {
  claim result.region == room.region

  region = room.region
  (width, height) = (region.y.end, region.z.end)
  solids = grid.solids_in(room)
  var folded = FoldedGrid {
    region,
    coupling: room.scale.coupling(),
    row_size: row_size(region),
    weights: List.filled(2 * row_size(region), silent),
    row_starts: [],
  }

  // A row is decided by its own profile and those of the four rows around it.
  var profiles = Profiles {}, known = Map<[Int; 5], Offset>()
  var front = profiles.of_plane(solids, -1, height), here = profiles.of_plane(solids, 0, height)
  folded.row_starts.reserve_exact(region.x.end * height)
  for x in 0..region.x.end {
    back = profiles.of_plane(solids, x + 1, height)
    for at in 1..=height {
      kind = [here[at], front[at], back[at], here[at - 1], here[at + 1]]
      if not known.has(kind) {
        known[kind] = folded.add_row(kind.map(number => profiles.admittances(number, width)))
      }

      folded.row_starts.push(known[kind])
    }

    (front, here) = (here, back)
  }

  folded
}
