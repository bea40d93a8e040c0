// How far a sweep has got.
part of sweep

// Whether the first `count` cells have had this step, but for the pulse, and the rest are a step
// back.
spec fn is_swept(problem: Problem, step: Int, field: [F32], count: Int) -> Bool {
  region = problem.grid.region
  field.size == region.cell_count() and every index, found in field {
    cell = region.cell_at(index)
    if index < count {
      identical(
        wave.sounded(problem, cell.x, cell.y, cell.z, step, found),
        wave.pressure_at(problem, region, index, step + 1),
      )
    } else {
      identical(found, wave.pressure_at(problem, region, index, step - 1))
    }
  }
}

// Whether a cell's pressure is at this index, or is 0 if the cell is outside the hall.
spec fn is_at(
  problem: Problem,
  field: [F32],
  steps: Int,
  index: Int,
  x: Int,
  y: Int,
  z: Int,
) -> Bool {
  found: F32 = if problem.grid.region.contains(x, y, z) { field.get(index) else 0.0 } else { 0.0 }
  identical(found, wave.pressure(problem, x, y, z, steps))
}

proof fn cell_in_list(
  problem: Problem,
  field: [F32],
  steps: Int,
  index: Int,
  x: Int,
  y: Int,
  z: Int,
) {
  require wave.is_field(problem, problem.grid.region, field, steps),
    index == problem.grid.region.index(x, y, z)
  claim is_at(problem, field, steps, index, x, y, z)

  if problem.grid.region.contains(x, y, z) {
    wave.read_field(problem, problem.grid.region, field, steps, x, y, z)
  }
}

proof fn neighbors_in_list(problem: Problem, field: [F32], steps: Int, x: Int, y: Int, z: Int) {
  spec at = problem.grid.region.index(x, y, z)
  spec row = problem.grid.region.x.end
  spec plane = row * problem.grid.region.y.end

  require wave.is_field(problem, problem.grid.region, field, steps)

  claim is_at(problem, field, steps, at - 1, x - 1, y, z),
    is_at(problem, field, steps, at + 1, x + 1, y, z)
  claim is_at(problem, field, steps, at - row, x, y - 1, z),
    is_at(problem, field, steps, at + row, x, y + 1, z)
  claim is_at(problem, field, steps, at - plane, x, y, z - 1),
    is_at(problem, field, steps, at + plane, x, y, z + 1)

  cell_in_list(problem, field, steps, at - 1, x - 1, y, z)
  cell_in_list(problem, field, steps, at + 1, x + 1, y, z)
  cell_in_list(problem, field, steps, at - row, x, y - 1, z)
  cell_in_list(problem, field, steps, at + row, x, y + 1, z)
  cell_in_list(problem, field, steps, at - plane, x, y, z - 1)
  cell_in_list(problem, field, steps, at + plane, x, y, z + 1)
}

proof fn source_is_sounded(problem: Problem, step: Int, swept: [F32], field: [F32]) {
  spec region = problem.grid.region
  spec source = region.index(problem.source.x, problem.source.y, problem.source.z)

  require is_swept(problem, step, swept, swept.size), field.size == swept.size, step >= 0
  require every index, found in field {
    identical(
      found,
      if index == source and step < problem.pulse.size {
        swept[index] + problem.pulse[step]
      } else {
        swept[index]
      },
    )
  }

  claim wave.is_field(problem, region, field, step + 1)

  space.index_finds_cell(region, problem.source.x, problem.source.y, problem.source.z)
}
