// What one plane of a window should hold, and why a step keeps it so.
part of tiled

spec fn is_grown(span: Span, core: Span, margin: Int, length: Int) -> Bool {
  span.start == max(core.start - margin, 0) and span.end == min(core.end + margin, length)
}

// Whether it's the core, with a halo that's `margin` wide.
spec fn Job.is_valid_region(self, region: Region, margin: Int) -> Bool {
  hall = @problem.grid.region
  is_grown(region.x, @core.x, margin, hall.x.end)
    and is_grown(region.y, @core.y, margin, hall.y.end)
    and is_grown(region.z, @core.z, margin, hall.z.end)
}

spec fn is_solvable(problem: Problem) -> Bool {
  opaque

  wave.is_bounded(problem) and problem.grid.is_padded()
}

spec fn Round.is_in(self, problem: Problem) -> Bool {
  0 <= @first_step and 1 <= @depth and @first_step + @depth <= problem.steps
}

spec fn Job.is_sound(self) -> Bool {
  is_solvable(@problem)
    and @round.is_in(@problem)
    and @core.is_part_of(@problem.grid.region)
    and @is_valid_region(@loaded, @round.depth)
    and @layout.is_for(@loaded, @round.depth)
}

// Whether a cell is within `margin` of the core. At the hall's end, so is its row's padding.
spec fn Job.is_valid(self, margin: Int, x: Int, y: Int) -> Bool {
  hall = @problem.grid.region
  end = if @core.x.end + margin < hall.x.end {
    @core.x.end + margin
  } else {
    window.vector_end(hall.x.end)
  }

  max(@core.x.start - margin, 0) <= x < end
    and max(@core.y.start - margin, 0) <= y < min(@core.y.end + margin, hall.y.end)
}

// Whether the plane has its border of zeros.
spec fn is_bordered(layout: Layout, plane: [F32]) -> Bool {
  opaque

  region = layout.region
  plane.size == layout.plane_size and every y in region.y.start - 1..region.y.end + 1 {
    every x in region.x.start - 1..region.x.end + 1 {
      (region.x.start <= x < region.x.end and region.y.start <= y < region.y.end)
        or identical(layout.value(plane, x, y), F32(0))
    }
  }
}

// Whether it has plane `z`'s pressures after this many steps, within `margin` of the core.
spec fn Job.holds(self, plane: [F32], margin: Int, z: Int, steps: Int) -> Bool {
  opaque

  region = @layout.region
  is_bordered(@layout, plane) and every y in region.y.start..region.y.end {
    every x in region.x.start..region.x.end {
      not @is_valid(margin, x, y)
        or identical(@layout.value(plane, x, y), wave.pressure(@problem, x, y, z, steps))
    }
  }
}

// A neighbor of a valid cell was valid a step earlier, or is outside the hall and is 0.
proof fn read_neighbor(
  job: Job,
  plane: [F32],
  margin: Int,
  z: Int,
  steps: Int,
  x: Int,
  y: Int,
  x_read: Int,
  y_read: Int,
) {
  require job.is_sound(),
    0 <= margin < job.round.depth,
    job.holds(plane, margin + 1, z, steps),
    job.is_valid(margin, x, y)
  require (x_read - x).abs() + (y_read - y).abs() <= 1
  claim identical(
    job.layout.value(plane, x_read, y_read),
    wave.pressure(job.problem, x_read, y_read, z, steps),
  )
}

// Whether all that this step of plane `z` reads is ready.
spec fn Job.can_advance(self, stack: Stack, before: [F32], margin: Int, z: Int, step: Int) -> Bool {
  @is_sound()
    and 0 <= margin < @round.depth
    and 0 <= step < @problem.steps
    and 0 <= z < @problem.grid.region.z.end
    and @holds(stack.below, margin + 1, z - 1, step)
    and @holds(stack.now, margin + 1, z, step)
    and @holds(stack.above, margin + 1, z + 1, step)
    and @holds(before, margin + 1, z, step - 1)
}

proof fn cell_is_stepped(
  job: Job,
  stack: Stack,
  before: [F32],
  margin: Int,
  step: Int,
  x: Int,
  y: Int,
  z: Int,
) {
  require job.can_advance(stack, before, margin, z, step), job.is_valid(margin, x, y)

  spec ahead = job.layout.ahead(job.problem.grid, stack, job.layout.value(before, x, y), x, y, z)
  claim identical(
    wave.sounded(job.problem, x, y, z, step, ahead),
    wave.pressure(job.problem, x, y, z, step + 1),
  )

  read_neighbor(job, before, margin, z, step - 1, x, y, x, y)
  read_neighbor(job, stack.now, margin, z, step, x, y, x, y)
  read_neighbor(job, stack.now, margin, z, step, x, y, x - 1, y)
  read_neighbor(job, stack.now, margin, z, step, x, y, x + 1, y)
  read_neighbor(job, stack.now, margin, z, step, x, y, x, y - 1)
  read_neighbor(job, stack.now, margin, z, step, x, y, x, y + 1)
  read_neighbor(job, stack.below, margin, z - 1, step, x, y, x, y)
  read_neighbor(job, stack.above, margin, z + 1, step, x, y, x, y)
  if x >= job.problem.grid.region.x.end {
    wave.silent_cell_stays_silent(job.problem, x, y, z, step, 0.0)
  }
}

// Whether `plane` is `stepped`, with the pulse added if the source is in `valid`.
spec fn Job.is_sounded(
  self,
  valid: Region,
  z: Int,
  step: Int,
  stepped: [F32],
  plane: [F32],
) -> Bool {
  region = @layout.region
  plane.size == stepped.size and every y in region.y.start - 1..region.y.end + 1 {
    every x in region.x.start - 1..region.x.end + 1 {
      found = @layout.value(stepped, x, y)
      identical(
        @layout.value(plane, x, y),
        if valid.contains(x, y, z) { wave.sounded(@problem, x, y, z, step, found) } else { found },
      )
    }
  }
}

proof fn plane_is_stepped(
  job: Job,
  stack: Stack,
  valid: Region,
  margin: Int,
  z: Int,
  step: Int,
  was: [F32],
  stepped: [F32],
  plane: [F32],
) {
  require job.can_advance(stack, was, margin, z, step),
    job.is_valid_region(valid, margin),
    valid.z.start <= z < valid.z.end
  require job.layout.has_advanced(job.problem.grid, valid, valid.y.end, z, stack, was, stepped)
  require job.is_sounded(valid, z, step, stepped, plane)
  claim job.holds(plane, margin, z, step + 1)

  region = job.layout.region

  prove every y in region.y.start..region.y.end {
    every x in region.x.start..region.x.end {
      not job.is_valid(margin, x, y)
        or identical(job.layout.value(plane, x, y), wave.pressure(job.problem, x, y, z, step + 1))
    }
  } by {
    cell_is_stepped(job, stack, was, margin, step, x, y, z)
  }
}

// Whether there's a patch for each tile, with that tile's core.
spec fn are_tiles(problem: Problem, tiles: Tiling, patches: [Patch]) -> Bool {
  tiles.is_of(problem.grid.region)
    and patches.size == tiles.tiles()
    and every tile, patch in patches { tiles.is_core(tile, patch.core) }
}

spec fn are_after(problem: Problem, tiles: Tiling, patches: [Patch], steps: Int) -> Bool {
  are_tiles(problem, tiles, patches) and every patch in patches { patch.is_after(problem, steps) }
}

// Whether the plane has been loaded for the rows before `bottom`, and for those before `top` as far
// as `end`.
spec fn Job.is_loading(
  self,
  plane: [F32],
  z: Int,
  steps: Int,
  bottom: Int,
  top: Int,
  end: Int,
) -> Bool {
  is_bordered(@layout, plane) and every y in @loaded.y.start..@loaded.y.end {
    every x in @loaded.x.start..@loaded.x.end {
      not (y < bottom or (y < top and x < end))
        or identical(@layout.value(plane, x, y), wave.pressure(@problem, x, y, z, steps))
    }
  }
}

proof fn patch_is_loaded(
  job: Job,
  was: [F32],
  plane: [F32],
  z: Int,
  steps: Int,
  core: Region,
  field: [F32],
  end: Int,
) {
  require job.is_sound(),
    wave.is_field(job.problem, core, field, steps),
    core.z.start <= z < core.z.end,
    core.is_part_of(job.problem.grid.region)
  require job.is_loading(was, z, steps, core.y.start, core.y.end, core.x.start),
    end == core.x.end or (end > core.x.end and core.x.end == job.problem.grid.region.x.end)

  spec xs = core.x.grown(0, job.loaded.x)
  spec ys = core.y.grown(0, job.loaded.y)

  require job.layout.has_loaded(was, plane, xs, ys.start, ys.end, z, core, field)

  claim job.is_loading(plane, z, steps, core.y.start, core.y.end, end)

  prove every y in ys.start..ys.end {
    every x in xs.start..xs.end {
      identical(job.layout.value(plane, x, y), wave.pressure(job.problem, x, y, z, steps))
    }
  } by {
    wave.read_field(job.problem, core, field, steps, x, y, z)
  }
}

proof fn plane_is_loaded(job: Job, was: [F32], plane: [F32], z: Int, steps: Int) {
  require job.is_sound(), job.is_loading(was, z, steps, job.loaded.y.end, 0, 0)
  require job.layout.has_cleared(was, plane, job.problem.grid.region.x.end, job.layout.region.y.end)
  claim job.holds(plane, job.round.depth, z, steps)
}

// A patch whose pieces touch the halo is one that the window can take some of plane `z` from.
proof fn patch_is_in_the_halo(
  job: Job,
  tiles: Tiling,
  patches: [Patch],
  column: Int,
  row: Int,
  z: Int,
) {
  require job.is_sound(), are_tiles(job.problem, tiles, patches), job.loaded.z.has(z)
  require job.loaded.x.start / tiles.x.side <= column, column * tiles.x.side < job.loaded.x.end
  require job.loaded.y.start / tiles.y.side <= row, row * tiles.y.side < job.loaded.y.end

  spec tile = tiles.number(column, row, z / tiles.z.side)
  spec core = patches[tile].core
  claim 0 <= tile < patches.size
    and core.is_part_of(job.problem.grid.region)
    and tiles.x.is_piece(column, core.x)
    and tiles.y.is_piece(row, core.y)
    and core.z.has(z)
    and job.layout.covers(core.x.grown(0, job.loaded.x), core.y.grown(0, job.loaded.y))

  tiling.number_finds_pieces(tiles, column, row, z / tiles.z.side)
}
