// A tile's private copy of the field, halo included, and the vector loop that advances it.
//
// A tile passes through its window a plane at a time, so the window is a ring of a few planes. Each
// plane has a row of zeros before and after it, and each row has a vector of zeros after it.
// Nothing writes to those, so they stand for the solid cells around the hall with no test in the
// loop.
import ./grid { Grid, lanes }
import ./simulation { silence }
import ./space { Cell, Region, Span }

type Offset = Int where 0 <= it < 1 << 48

pub type Layout {
  region: Region,
  pub readonly row_size: Offset,
  plane_size: Offset,
  ring_planes: Offset,
}

// Widens a span along x to whole vectors. The cells that this adds to a valid region may be wrong,
// but no valid cell reads them.
fn in_whole_vectors(span: Span) -> Span {
  Span { start: span.start - span.start % lanes, end: span.end.round_up(lanes) }
}

// The layout for taking `region` through `depth` steps.
pub fn Layout.new(region: Region, depth: Int) -> Layout {
  x = in_whole_vectors(region.x)
  row_size = x.size() + lanes
  Layout {
    region: Region { ..region, x },
    row_size,
    plane_size: row_size * (region.y.size() + 2),
    // Each step is a plane behind the one before, and the last reads one plane further back.
    ring_planes: min(depth + 2, region.z.size()),
  }
}

// How many pressures there are for one moment. After the ring comes a plane that stays zero.
pub fn Layout.size(self) -> Int { (@ring_planes + 1) * @plane_size }

// Where a cell is. Planes that are above the ceiling or below the floor are the plane of zeros.
pub fn Layout.index_of(self, cell: Cell) -> Offset {
  plane = if @region.z.has(cell.z) {
    (cell.z - @region.z.start) % @ring_planes
  } else {
    @ring_planes
  }

  plane * @plane_size + (cell.y - @region.y.start + 1) * @row_size + (cell.x - @region.x.start)
}

// Advances the part of plane `z` that's in `valid` by one step. It overwrites `before`, the
// pressures of one step ago, with those of one step ahead.
pub simd fn advance_plane(
  hall_grid: Grid,
  layout: Layout,
  valid: Region,
  z: Int,
  now: [F32],
  edit before: [F32],
) {
  x = in_whole_vectors(valid.x)
  length = Offset(x.size())
  corner = Cell { x: x.start, y: valid.y.start, z }
  var at = layout.index_of(corner)
  var below = layout.index_of(Cell { ..corner, z: z - 1 })
  var above = layout.index_of(Cell { ..corner, z: z + 1 })
  row_size = layout.row_size
  for y in valid.y.start..valid.y.end {
    shape = Offset(hall_grid.row_start(y, z) + x.start)
    advance_row(
      edit before[at..at + length],
      row: now[at - 1..at + length + 1],
      left: now[at - row_size..at - row_size + length],
      right: now[at + row_size..at + row_size + length],
      below: now[below..below + length],
      above: now[above..above + length],
      open_faces: hall_grid.open_faces[shape..shape + length],
      gains: hall_grid.gains[shape..shape + length],
      coupling: hall_grid.coupling,
    )

    at += row_size
    below += row_size
    above += row_size
  }
}

// `row` has one more cell at each end. Careful: each rounding here has to be the same as in
// sweep.stet, so don't reorder the sums or fuse a multiplication with an addition.
inline fn advance_row(
  edit before: [F32],
  row: [F32],
  left: [F32],
  right: [F32],
  below: [F32],
  above: [F32],
  open_faces: [F32],
  gains: [F32],
  coupling: F32,
) {
  require row.size == before.size + 2, left.size == before.size, right.size == before.size
  require below.size == before.size, above.size == before.size
  require open_faces.size == before.size, gains.size == before.size

  var at: Size = 0
  while at + lanes <= before.size {
    var ahead = [F32(0); lanes]
    for lane in 0..lanes {
      x = at + lane
      around = ((row[x] + row[x + 2]) + (left[x] + right[x])) + (below[x] + above[x])
      pull = coupling * (around - open_faces[x] * row[x + 1])
      next = before[x] + gains[x] * (2.0 * (row[x + 1] - before[x]) + pull)
      ahead[lane] = if next.abs() < silence { 0.0 } else { next }
    }

    for lane in 0..lanes { before[at + lane] = ahead[lane] }
    at += lanes
  }
}
