// A window's planes, cell by cell.
part of window

// Where the vector that has this cell starts, and where the one before `end` ends.
pub spec fn vector_start(start: Int) -> Int { start - start % lanes }
pub spec fn vector_end(end: Int) -> Int { (end + lanes - 1) / lanes * lanes }

pub spec fn Layout.is_for(self, region: Region, depth: Int) -> Bool {
  @region.x.start == vector_start(region.x.start)
    and @region.x.end == vector_end(region.x.end)
    and @region.y == region.y
    and @region.z == region.z
    and @ring_planes == min(depth + 2, region.z.end - region.z.start)
}

pub spec fn Layout.covers(self, x: Span, y: Span) -> Bool {
  @region.x.start <= x.start <= x.end <= @region.x.end
    and @region.y.start <= y.start <= y.end <= @region.y.end
}

pub spec fn Layout.position(self, x: Int, y: Int) -> Int {
  (y - @region.y.start + 1) * @row_size + (x - @region.x.start)
}

pub spec fn Layout.value(self, plane: [F32], x: Int, y: Int) -> F32 {
  plane.get(@position(x, y)) else 0.0
}

// Writing part of a row changes no other cell, even in the border.
pub proof fn only_row_is_written(
  layout: Layout,
  was: [F32],
  plane: [F32],
  written: Span,
  row: Int,
) {
  spec region = layout.region

  require region.x.start <= written.start <= written.end <= region.x.end, plane.size == was.size
  require every at, found in plane {
    layout.position(written.start, row) <= at < layout.position(written.end, row)
      or identical(found, was[at])
  }

  claim every y in region.y.start - 1..region.y.end + 1 {
    every x in region.x.start - 1..region.x.end + 1 {
      (y == row and written.start <= x < written.end)
        or identical(layout.value(plane, x, y), layout.value(was, x, y))
    }
  }
}

// Whether the cells in `xs`, from row `start` up to `end`, are those of `field`, and no other
// changed.
pub spec fn Layout.has_loaded(
  self,
  was: [F32],
  plane: [F32],
  xs: Span,
  start: Int,
  end: Int,
  z: Int,
  core: Region,
  field: [F32],
) -> Bool {
  plane.size == was.size and every y in @region.y.start - 1..@region.y.end + 1 {
    every x in @region.x.start - 1..@region.x.end + 1 {
      identical(
        @value(plane, x, y),
        if xs.start <= x < xs.end and start <= y < end {
          field.get(core.index(x, y, z)) else 0.0
        } else {
          @value(was, x, y)
        },
      )
    }
  }
}

pub spec fn Layout.has_cleared(self, was: [F32], plane: [F32], hall_length: Int, end: Int) -> Bool {
  plane.size == was.size and every y in @region.y.start - 1..@region.y.end + 1 {
    every x in @region.x.start - 1..@region.x.end + 1 {
      identical(
        @value(plane, x, y),
        if hall_length <= x < @region.x.end and @region.y.start <= y < end {
          F32(0)
        } else {
          @value(was, x, y)
        },
      )
    }
  }
}

// Whether the rows of plane `z` before `end` are copied out to `field`, and nothing else changed.
pub spec fn Layout.has_stored(
  self,
  plane: [F32],
  z: Int,
  core: Region,
  end: Int,
  was: [F32],
  field: [F32],
) -> Bool {
  field.size == was.size and every index, found in field {
    cell = core.cell_at(index)
    identical(
      found,
      if cell.z == z and cell.y < end { @value(plane, cell.x, cell.y) } else { was[index] },
    )
  }
}

// A cell's pressure one step ahead, going by what the window holds.
pub spec fn Layout.ahead(
  self,
  hall_grid: Grid,
  stack: Stack,
  before: F32,
  x: Int,
  y: Int,
  z: Int,
) -> F32 {
  around = wave.total(
    @value(stack.now, x - 1, y),
    @value(stack.now, x + 1, y),
    @value(stack.now, x, y - 1),
    @value(stack.now, x, y + 1),
    @value(stack.below, x, y),
    @value(stack.above, x, y),
  )

  wave.next(
    around,
    @value(stack.now, x, y),
    before,
    hall_grid.open_faces_at(x, y, z),
    hall_grid.gain_at(x, y, z),
    hall_grid.coupling,
  )
}

// Whether the vectors that `valid` touches have had a step, in the rows before `end`, and no
// others.
pub spec fn Layout.has_advanced(
  self,
  hall_grid: Grid,
  valid: Region,
  end: Int,
  z: Int,
  stack: Stack,
  was: [F32],
  plane: [F32],
) -> Bool {
  plane.size == was.size and every y in @region.y.start - 1..@region.y.end + 1 {
    every x in @region.x.start - 1..@region.x.end + 1 {
      is_stepped =
        vector_start(valid.x.start) <= x < vector_end(valid.x.end) and valid.y.start <= y < end
      identical(
        @value(plane, x, y),
        if is_stepped {
          @ahead(hall_grid, stack, @value(was, x, y), x, y, z)
        } else {
          @value(was, x, y)
        },
      )
    }
  }
}

pub spec fn Patch.is_silent(self) -> Bool {
  @now.size == max(@core.cell_count(), 0)
    and @before.size == @now.size
    and is_zeros(@now)
    and is_zeros(@before)
}

// Whether it's the tile's pressures after this many steps.
pub spec fn Patch.is_after(self, problem: Problem, steps: Int) -> Bool {
  wave.is_field(problem, @core, @now, steps) and wave.is_field(problem, @core, @before, steps - 1)
}

// Whether it's the right size for its core, which is part of the hall.
pub spec fn Patch.fits(self, problem: Problem) -> Bool {
  @core.is_part_of(problem.grid.region)
    and @now.size == @core.cell_count()
    and @before.size == @core.cell_count()
}
