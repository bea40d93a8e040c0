// The right answer, as a formula, which each solver is proved to give. Nothing here runs.
import ./simulation { Problem, Solution, silence }
import ./space { Cell, Region }

// The sum of a cell's six neighbors.
pub spec fn total(front: F32, back: F32, left: F32, right: F32, below: F32, above: F32) -> F32 {
  ((front + back) + (left + right)) + (below + above)
}

// A cell's pressure one step ahead.
pub spec fn next(
  around: F32,
  now: F32,
  before: F32,
  open_faces: F32,
  gain: F32,
  coupling: F32,
) -> F32 {
  pull = coupling * (around - open_faces * now)
  ahead = before + gain * (2.0 * (now - before) + pull)
  if ahead.abs() < silence { 0.0 } else { ahead }
}

// A cell's pressure after some steps. It's 0 outside the hall, and before the first step.
pub spec fn pressure(problem: Problem, x: Int, y: Int, z: Int, steps: Int) -> F32 {
  opaque

  decreases (max(steps, 0), 0)

  if steps <= 0 or not problem.grid.region.contains(x, y, z) { return 0.0 }
  (open_faces, gain) = (problem.grid.open_faces_at(x, y, z), problem.grid.gain_at(x, y, z))
  sounded(problem, x, y, z, steps - 1, stepped(problem, x, y, z, steps - 1, open_faces, gain))
}

// What a step works out for a cell that has these weights, before the pulse is added.
pub spec fn stepped(
  problem: Problem,
  x: Int,
  y: Int,
  z: Int,
  step: Int,
  open_faces: F32,
  gain: F32,
) -> F32 {
  decreases (max(step, 0), 2)

  (now, before) = (pressure(problem, x, y, z, step), pressure(problem, x, y, z, step - 1))
  next(around(problem, x, y, z, step), now, before, open_faces, gain, problem.grid.coupling)
}

pub spec fn around(problem: Problem, x: Int, y: Int, z: Int, steps: Int) -> F32 {
  decreases (max(steps, 0), 1)

  total(
    pressure(problem, x - 1, y, z, steps),
    pressure(problem, x + 1, y, z, steps),
    pressure(problem, x, y - 1, z, steps),
    pressure(problem, x, y + 1, z, steps),
    pressure(problem, x, y, z - 1, steps),
    pressure(problem, x, y, z + 1, steps),
  )
}

// Adds this step's share of the pulse, if the cell is the source.
pub spec fn sounded(problem: Problem, x: Int, y: Int, z: Int, step: Int, ahead: F32) -> F32 {
  source = problem.source
  if x == source.x and y == source.y and z == source.z and 0 <= step < problem.pulse.size {
    ahead + problem.pulse[step]
  } else {
    ahead
  }
}

// The same, for the cell that's at this index in a list of the region's cells.
pub spec fn pressure_at(problem: Problem, region: Region, index: Int, steps: Int) -> F32 {
  cell = region.cell_at(index)
  pressure(problem, cell.x, cell.y, cell.z, steps)
}

// Whether it lists the region's pressures after this many steps.
pub spec fn is_field(problem: Problem, region: Region, field: [F32], steps: Int) -> Bool {
  field.size == region.cell_count()
    and every index, found in field { identical(found, pressure_at(problem, region, index, steps)) }
}

// Whether it has just one sample for each of the first steps, which is the cell's pressure.
pub spec fn is_recording(problem: Problem, cell: Cell, samples: [F32], steps: Int) -> Bool {
  samples.size == steps and every step, sample in samples {
    identical(sample, pressure(problem, cell.x, cell.y, cell.z, step + 1))
  }
}

pub spec fn is_solution(problem: Problem, solution: Solution) -> Bool {
  is_field(problem, problem.grid.region, solution.field, problem.steps)
    and solution.recordings.size == problem.seats.size
    and every seat, cell in problem.seats {
      is_recording(problem, cell, solution.recordings[seat], problem.steps)
    }
}

pub proof fn read_field(
  problem: Problem,
  region: Region,
  field: [F32],
  steps: Int,
  x: Int,
  y: Int,
  z: Int,
) {
  require is_field(problem, region, field, steps), region.contains(x, y, z)

  spec index = region.index(x, y, z)
  claim 0 <= index < field.size and identical(field[index], pressure(problem, x, y, z, steps))

  space.index_finds_cell(region, x, y, z)
}

// Whether the hall doesn't blow up. Tiles and slabs count on a gain of 0 to keep a pressure at 0,
// which it wouldn't beside an infinite one.
pub spec fn is_bounded(problem: Problem) -> Bool {
  opaque

  region = problem.grid.region
  every steps in 0..=problem.steps {
    every index in 0..region.cell_count() {
      pressure_at(problem, region, index, steps).abs() <= 1e30
    }
  }
}

pub proof fn pressure_is_bounded(problem: Problem, x: Int, y: Int, z: Int, steps: Int) {
  require is_bounded(problem), steps <= problem.steps
  claim -1e30 <= pressure(problem, x, y, z, steps) <= 1e30

  if steps > 0 and problem.grid.region.contains(x, y, z) {
    space.index_finds_cell(problem.grid.region, x, y, z)
    prove pressure_at(problem, problem.grid.region, problem.grid.region.index(x, y, z), steps).abs()
      <= 1e30
  }
}

proof fn no_gain_keeps_zero(around: F32, open_faces: F32, coupling: F32) {
  require -1e31 <= around <= 1e31, 0.0 <= open_faces <= 7.0, 0.0 < coupling < 1.0
  claim identical(next(around, 0.0, 0.0, open_faces, 0.0, coupling), F32(0))
}

pub proof fn silent_cell_stays_silent(
  problem: Problem,
  x: Int,
  y: Int,
  z: Int,
  step: Int,
  open_faces: F32,
) {
  require is_bounded(problem), step <= problem.steps, 0.0 <= open_faces <= 7.0
  require identical(pressure(problem, x, y, z, step), F32(0)),
    identical(pressure(problem, x, y, z, step - 1), F32(0))
  claim identical(stepped(problem, x, y, z, step, open_faces, 0.0), F32(0))

  pressure_is_bounded(problem, x - 1, y, z, step)
  no_gain_keeps_zero(around(problem, x, y, z, step), open_faces, problem.grid.coupling)
}

// No sound enters a solid cell.
pub proof fn solid_cell_is_silent(problem: Problem, x: Int, y: Int, z: Int, steps: Int) {
  require is_bounded(problem), steps <= problem.steps
  require identical(problem.grid.gain_at(x, y, z), F32(0)),
    0.0 <= problem.grid.open_faces_at(x, y, z) <= 7.0
  require x != problem.source.x or y != problem.source.y or z != problem.source.z
  decreases max(steps, 0)
  claim identical(pressure(problem, x, y, z, steps), F32(0))

  if steps > 0 {
    solid_cell_is_silent(problem, x, y, z, steps - 1)
    solid_cell_is_silent(problem, x, y, z, steps - 2)
    silent_cell_stays_silent(problem, x, y, z, steps - 1, problem.grid.open_faces_at(x, y, z))
  }
}
