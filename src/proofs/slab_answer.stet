// The slabs' model, lane by lane, is the formula in wave.stet.
part of slab

// Whether lane `lane` of vector `k` has its cell's weights, and is solid if it pads the row.
spec fn Setup.has_weights(self, plain: Grid, x: Int, z: Int, k: Int, lane: Int) -> Bool {
  require 0 <= lane < lanes

  (start, y) = (@layout.start_of(x, z), lane * @layout.row_size + k)
  (open_faces, gain) =
    (@layout.weight(start + k)[lane], @layout.weight(start + @layout.row_size + k)[lane])
  if y >= @layout.region.y.end {
    start == folded.solid_row or identical(gain, F32(0))
  } else if start == folded.solid_row {
    identical(plain.gain_at(x, y, z), F32(0)) and 0.0 <= plain.open_faces_at(x, y, z) <= 7.0
  } else {
    identical(open_faces, plain.open_faces_at(x, y, z)) and identical(gain, plain.gain_at(x, y, z))
  }
}

// Whether they describe the same run.
pub spec fn Setup.matches(self, problem: Problem) -> Bool {
  @layout.region == problem.grid.region
    and identical(@layout.coupling, problem.grid.coupling)
    and @steps == problem.steps
    and @source == problem.source
    and identical(@pulse, problem.pulse)
    and @seats == problem.seats
    and @layout.start_of(@source.x, @source.z) != folded.solid_row
    and @has_all_weights(problem.grid)
}

spec fn Setup.has_all_weights(self, plain: Grid) -> Bool {
  opaque

  every x in 0..@layout.region.x.end {
    every z in 0..@layout.region.z.end {
      every k in 0..@layout.row_size {
        every lane in 0..lanes { @has_weights(plain, x, z, k, lane) }
      }
    }
  }
}

proof fn lane_is_right(
  setup: Setup,
  problem: Problem,
  x: Int,
  z: Int,
  k: Int,
  lane: Int,
  steps: Int,
) {
  require setup.matches(problem), wave.is_bounded(problem), steps <= problem.steps
  require 0 <= k < setup.layout.row_size, 0 <= lane < lanes
  decreases max(steps, 0)

  spec y = lane * setup.layout.row_size + k
  claim identical(setup.vector(x, z, k, steps)[lane], wave.pressure(problem, x, y, z, steps))

  (layout, n, step) = (setup.layout, setup.layout.row_size, steps - 1)
  if steps <= 0 or not (0 <= x < layout.region.x.end and 0 <= z < layout.region.z.end) { return }

  (start, now, before) =
    (layout.start_of(x, z), setup.around(x, z, k, step), setup.vector(x, z, k, step - 1))
  ahead = vector_ahead(layout, start, k, now, before)
  prove setup.has_weights(problem.grid, x, z, k, lane)

  prove (y == setup.source.y) == (k == setup.source.y % n and lane == setup.source.y / n)

  prove identical(
    setup.vector(x, z, k, steps)[lane],
    wave.sounded(problem, x, y, z, step, ahead[lane]),
  )
  lane_is_right(setup, problem, x, z, k, lane, step - 1)
  if start == folded.solid_row {
    if y < layout.region.y.end { wave.solid_cell_is_silent(problem, x, y, z, steps) }

    return
  }

  lane_is_right(setup, problem, x, z, k, lane, step)
  lane_is_right(setup, problem, x - 1, z, k, lane, step)
  lane_is_right(setup, problem, x + 1, z, k, lane, step)
  lane_is_right(setup, problem, x, z - 1, k, lane, step)
  lane_is_right(setup, problem, x, z + 1, k, lane, step)
  prove identical(now.left(k)[lane], wave.pressure(problem, x, y - 1, z, step)) by {
    if k > 0 {
      lane_is_right(setup, problem, x, z, k - 1, lane, step)
    } else if lane > 0 {
      lane_is_right(setup, problem, x, z, n - 1, lane - 1, step)
    }
  }

  prove identical(now.right(k, n)[lane], wave.pressure(problem, x, y + 1, z, step)) by {
    if k < n - 1 {
      lane_is_right(setup, problem, x, z, k + 1, lane, step)
    } else if lane < lanes - 1 {
      lane_is_right(setup, problem, x, z, 0, lane + 1, step)
    }
  }

  (open_faces, gain) = (layout.weight(start + k)[lane], layout.weight(start + n + k)[lane])
  prove identical(ahead[lane], wave.stepped(problem, x, y, z, step, open_faces, gain))
  if y >= layout.region.y.end {
    prove folded.is_weight(layout.weight(start + k))
    wave.silent_cell_stays_silent(problem, x, y, z, step, open_faces)
  }
}

// Each pressure that slabs work out is the one that the plain sweep does, bit for bit.
pub proof fn slabs_follow_the_formula(setup: Setup, problem: Problem, cell: Cell, steps: Int) {
  require setup.matches(problem),
    wave.is_bounded(problem),
    steps <= problem.steps,
    problem.grid.region.has(cell)
  claim identical(
    setup.pressure(cell, steps),
    wave.pressure(problem, cell.x, cell.y, cell.z, steps),
  )

  n = setup.layout.row_size
  lane_is_right(setup, problem, cell.x, cell.z, cell.y % n, cell.y / n, steps)
}

proof fn grids_agree(setup: Setup, plain: Grid, solids: [Block]) {
  require setup.layout.is_of(solids), plain.is_of(solids)
  require setup.layout.region == plain.region, identical(setup.layout.coupling, plain.coupling)
  claim setup.has_all_weights(plain)

  n = setup.layout.row_size
  prove every x in 0..plain.region.x.end {
    every z in 0..plain.region.z.end {
      every k in 0..n {
        every lane in 0..lanes { setup.has_weights(plain, x, z, k, lane) }
      }
    }
  } by {
    y = lane * n + k
    prove 0 <= y < lanes * n and y % n == k and y / n == lane
  }
}

proof fn source_has_its_gain(layout: FoldedGrid, plain: Grid, solids: [Block], source: Cell) {
  require layout.is_of(solids),
    plain.is_of(solids),
    layout.region == plain.region,
    identical(layout.coupling, plain.coupling)
  require plain.region.has(source), grid.material(solids, source.x, source.y, source.z) is none
  claim layout.start_of(source.x, source.z) != folded.solid_row
  claim identical(
    layout.gain_at(source.x, source.y, source.z),
    plain.gain_at(source.x, source.y, source.z),
  )
}

spec fn lane_bits(block: [Vector], at: Int, lane: Int) -> u32? { block.get(at)?.get(lane)?.bits() }

// Whether the words are the final pressures of these rows, up to x = `done`, and in the first
// `count` rows up to `end`. Any that don't fit in `bytes` are left out.
pub spec fn Setup.has_put(
  self,
  bytes: [u8],
  rows: Span,
  z: Int,
  done: Int,
  end: Int,
  count: Int,
) -> Bool {
  length = @layout.region.x.end
  every at in 0..min((rows.end - rows.start) * length, bytes.size / 4) {
    (x, row) = (at % length, at / length)
    not (x < done or (x < end and row < count))
      or bytes.le32(4 * at) == @pressure_at(x, rows.start + row, z, @steps).bits()
  }
}

proof fn line_is_put(
  setup: Setup,
  was: [u8],
  bytes: [u8],
  block: [Vector],
  rows: Span,
  z: Int,
  first: Int,
  count: Int,
  row: Int,
) {
  spec n = setup.layout.row_size
  spec length = setup.layout.region.x.end
  spec y = rows.start + row
  spec start = row * length + first

  require 0 <= first,
    0 < count,
    first + count <= length,
    0 <= row,
    0 <= rows.start,
    y < rows.end <= setup.layout.region.y.end
  require setup.has_put(was, rows, z, first, first + count, row),
    bytes.size == was.size,
    block.size == count * n
  require every at, vector in block {
    identical(vector, setup.vector(first + at / n, z, at % n, setup.steps))
  }

  require every at in 0..bytes.size / 4 {
    bytes.le32(4 * at)
      == if start <= at < start + count {
        lane_bits(block, (at - start) * n + y % n, y / n)
      } else {
        was.le32(4 * at)
      }
  }

  claim setup.has_put(bytes, rows, z, first, first + count, row + 1)
}
