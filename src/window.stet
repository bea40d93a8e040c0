// A tile's private copy of the field, halo included, and the vector loop that advances it.
//
// A tile passes through its window a plane at a time, so the window is a ring of a few planes. Each
// plane has a row of zeros before and after it, and each row has a vector of zeros after it.
// Nothing writes to those, so they stand for the solid cells around the hall with no test in the
// loop.
part proofs/window

import ./grid { Grid, lanes }
import ./simulation { Problem, silence }
import ./space { Cell, Region, Span }
import ./tables { is_zeros }
import ./wave

type Offset = Int where 0 <= it < 1 << 48

pub type Layout {
  pub readonly region: Region,
  row_size: Offset,
  pub readonly plane_size: Offset,
  pub readonly ring_planes: Offset,
}
  claim 0 <= @region.x.start < @region.x.end,
    @region.x.start % lanes == 0,
    @region.x.end % lanes == 0
  claim @region.y.start < @region.y.end, @ring_planes > 0
  claim @row_size == @region.x.end - @region.x.start + lanes
  claim @plane_size == @row_size * (@region.y.end - @region.y.start + 2)

// Widens a span along x to whole vectors. The cells that this adds to a valid region may be wrong,
// but no valid cell reads them.
fn in_whole_vectors(span: Span) -> Span {
  Span { start: span.start - span.start % lanes, end: span.end.round_up(lanes) }
}

// The layout for taking `region` through `depth` steps.
pub fn Layout.new(region: Region, depth: Int) -> Layout {
  require 0 <= region.x.start < region.x.end, region.y.size() > 0, region.z.size() > 0, depth > 0
  claim result.is_for(region, depth)

  x = in_whole_vectors(region.x)
  row_size = x.size() + lanes
  Layout {
    region: Region { ..region, x },
    row_size,
    plane_size: row_size * (region.y.size() + 2),
    // Each step is a plane behind the one before, and the last reads one plane further back.
    ring_planes: min(depth + 2, region.z.size()),
  }
}

// How many pressures there are for one moment. After the ring comes a plane that stays zero.
pub fn Layout.size(self) -> Int { (@ring_planes + 1) * @plane_size }

// Which of a moment's planes holds `z`. Above the ceiling and below the floor, it's the zeros.
pub fn Layout.slot(self, z: Int) -> Int {
  if @region.z.has(z) { (z - @region.z.start) % @ring_planes } else { @ring_planes }
}

// Where a cell is in its plane.
pub fn Layout.offset(self, x: Int, y: Int) -> Offset {
  claim result == @position(x, y)

  (y - @region.y.start + 1) * @row_size + (x - @region.x.start)
}

// The pressures of the cells in `core`, at the latest step and at the one before it.
pub data Patch { core: Region, now: List<F32>, before: List<F32> }

pub fn Patch.silent(core: Region) -> Patch {
  claim result.core == core, result.is_silent()

  Patch {
    core,
    now: List.filled(core.volume(), F32(0)),
    before: List.filled(core.volume(), F32(0)),
  }
}

// Copies in the part of the patch's plane `z` that's in `region`.
pub inline fn Layout.load(
  self,
  patch: Patch,
  region: Region,
  z: Int,
  edit now: [F32],
  edit before: [F32],
) {
  spec xs = patch.core.x.grown(0, region.x)
  spec ys = patch.core.y.grown(0, region.y)
  claim if @covers(xs, ys) {
    @has_loaded(old now, now, xs, ys.start, ys.end, z, patch.core, patch.now)
      and @has_loaded(old before, before, xs, ys.start, ys.end, z, patch.core, patch.before)
  }

  core = patch.core
  (x, y) = (core.x.grown(0, region.x), core.y.grown(0, region.y))
  var from = core.index_of(Cell { x: x.start, y: y.start, z }), to: Int = @offset(x.start, y.start)
  for row in y.start..y.end {
    invariant from == core.index(x.start, row, z), to == @position(x.start, row)
    invariant if @covers(x, y) {
      @has_loaded(old now, now, x, y.start, row, z, core, patch.now)
    }

    invariant if @covers(x, y) {
      @has_loaded(old before, before, x, y.start, row, z, core, patch.before)
    }

    spec (now_was, before_was) = (now, before)
    now[to..to + x.size()].copy_from(patch.now[from..from + x.size()])
    before[to..to + x.size()].copy_from(patch.before[from..from + x.size()])
    proof if @covers(x, y) {
      only_row_is_written(self, now_was, now, x, row)
      only_row_is_written(self, before_was, before, x, row)
    }

    from += core.x.size()
    to += @row_size
  }
}

// Clears the cells that pad each row past the end of the hall. The plane that had this slot before
// may have left anything there.
pub fn Layout.clear_padding(self, edit plane: [F32], hall_length: Int) {
  claim if hall_length >= @region.x.start {
    @has_cleared(old plane, plane, hall_length, @region.y.end)
  }

  if hall_length >= @region.x.end { return }
  padding = Span { start: hall_length, end: @region.x.end }
  for y in @region.y.start..@region.y.end {
    spec was = plane
    plane[@offset(padding.start, y)..@offset(padding.end, y)].fill(0.0)
    proof if hall_length >= @region.x.start { only_row_is_written(self, was, plane, padding, y) }
  }
}

// Copies out the patch's part of plane `z`.
pub inline fn Layout.store(self, now: [F32], before: [F32], z: Int, edit patch: Patch) {
  spec was = old patch
  spec is_ready = was.core.x.start < was.core.x.end
    and was.core.y.start < was.core.y.end
    and was.core.z.has(z)
    and was.now.size == was.core.cell_count()
    and was.before.size == was.core.cell_count()
  claim patch.core == was.core
  claim if is_ready {
    @has_stored(now, z, was.core, was.core.y.end, was.now, patch.now)
      and @has_stored(before, z, was.core, was.core.y.end, was.before, patch.before)
  }

  core = patch.core
  length = core.x.size()
  var from: Int = @offset(core.x.start, core.y.start)
  var to = core.index_of(Cell { x: core.x.start, y: core.y.start, z })
  for y in core.y.start..core.y.end {
    invariant from == @position(core.x.start, y), to == core.index(core.x.start, y, z)
    invariant if is_ready { @has_stored(now, z, core, y, was.now, patch.now) }
    invariant if is_ready { @has_stored(before, z, core, y, was.before, patch.before) }

    patch.now[to..to + length].copy_from(now[from..from + length])
    patch.before[to..to + length].copy_from(before[from..from + length])
    proof if is_ready { space.row_is_contiguous(core, core.x, y, z) }
    from += @row_size
    to += length
  }
}

// What a step reads to advance a plane: its latest pressures, and those below and above it.
pub data Stack { below: [F32], now: [F32], above: [F32] }

// Advances the part of plane `z` that's in `valid` by one step. It overwrites `before`, the
// pressures of one step ago, with those of one step ahead.
pub simd fn advance_plane(
  hall_grid: Grid,
  layout: Layout,
  valid: Region,
  z: Int,
  stack: Stack,
  edit before: [F32],
) {
  claim if layout.covers(valid.x, valid.y) {
    layout.has_advanced(hall_grid, valid, valid.y.end, z, stack, old before, before)
  }

  Stack { below, now, above } = stack
  x = in_whole_vectors(valid.x)
  (length, row_size) = (Offset(x.size()), layout.row_size)
  var at = layout.offset(x.start, valid.y.start)
  for y in valid.y.start..valid.y.end {
    invariant at == layout.position(x.start, y)
    invariant if layout.covers(valid.x, valid.y) {
      layout.has_advanced(hall_grid, valid, y, z, stack, old before, before)
    }

    spec was = before
    shape = Offset(hall_grid.row_start(y, z) + x.start)
    advance_row(
      edit before[at..at + length],
      row: now[at - 1..at + length + 1],
      left: now[at - row_size..at - row_size + length],
      right: now[at + row_size..at + row_size + length],
      below: below[at..at + length],
      above: above[at..at + length],
      open_faces: hall_grid.open_faces[shape..shape + length],
      gains: hall_grid.gains[shape..shape + length],
      coupling: hall_grid.coupling,
    )

    proof if layout.covers(valid.x, valid.y) {
      only_row_is_written(layout, was, before, x, y)
      prove every cell_x in x.start..x.end {
        identical(
          layout.value(before, cell_x, y),
          layout.ahead(hall_grid, stack, layout.value(was, cell_x, y), cell_x, y, z),
        )
      }
    }

    at += row_size
  }
}

// `row` has one more cell at each end. Careful: each rounding here has to be the same as in
// sweep.stet, so don't reorder the sums or fuse a multiplication with an addition.
inline fn advance_row(
  edit before: [F32],
  row: [F32],
  left: [F32],
  right: [F32],
  below: [F32],
  above: [F32],
  open_faces: [F32],
  gains: [F32],
  coupling: F32,
) {
  require row.size == before.size + 2, left.size == before.size, right.size == before.size
  require below.size == before.size, above.size == before.size
  require open_faces.size == before.size, gains.size == before.size
  spec ahead_of = range_list(0, row.size - 2).map(x => {
    around = wave.total(row[x], row[x + 2], left[x], right[x], below[x], above[x])
    wave.next(around, row[x + 1], (old before)[x], open_faces[x], gains[x], coupling)
  })

  claim if before.size % lanes == 0 {
    every x, found in before { identical(found, ahead_of[x]) }
  }

  var at: Size = 0
  while at + lanes <= before.size {
    invariant at % lanes == 0, at <= before.size
    invariant every x, found in before {
      identical(found, if x < at { ahead_of[x] } else { (old before)[x] })
    }

    var ahead = [F32(0); lanes]
    for lane in 0..lanes {
      x = at + lane
      around = ((row[x] + row[x + 2]) + (left[x] + right[x])) + (below[x] + above[x])
      pull = coupling * (around - open_faces[x] * row[x + 1])
      next = before[x] + gains[x] * (2.0 * (row[x + 1] - before[x]) + pull)
      ahead[lane] = if next.abs() < silence { 0.0 } else { next }
    }

    for lane in 0..lanes { before[at + lane] = ahead[lane] }
    at += lanes
  }
}
