// The plain solver, which sweeps the whole grid once for each step. It defines the right answer,
// down to the order of each addition, so it's kept simple and shares no stepping code with the
// tiled solver.
import ./grid { Grid }
import ./simulation { Problem, Solution, silence }

// Overwrites `before`, the pressures of one step ago, with those of one step ahead.
fn advance(layout: Grid, now: [F32], edit before: [F32]) {
  (length, width, height) = (layout.region.x.end, layout.region.y.end, layout.region.z.end)
  plane = length * width
  for z in 0..height {
    for y in 0..width {
      row_start = layout.row_start(y, z)
      for x in 0..length {
        at = z * plane + y * length + x
        front: F32 = if x > 0 { now[at - 1] } else { 0.0 }
        back: F32 = if x < length - 1 { now[at + 1] } else { 0.0 }
        left: F32 = if y > 0 { now[at - length] } else { 0.0 }
        right: F32 = if y < width - 1 { now[at + length] } else { 0.0 }
        below: F32 = if z > 0 { now[at - plane] } else { 0.0 }
        above: F32 = if z < height - 1 { now[at + plane] } else { 0.0 }

        // Working in differences keeps a uniform pressure from growing, however `coupling` and the
        // gain were rounded. With one rounded weight for each term, it could grow without limit.
        around = ((front + back) + (left + right)) + (below + above)
        pull = layout.coupling * (around - layout.open_faces[row_start + x] * now[at])
        next = before[at] + layout.gains[row_start + x] * (2.0 * (now[at] - before[at]) + pull)
        before[at] = if next.abs() < silence { 0.0 } else { next }
      }
    }
  }
}

pub fn solve(problem: Problem) -> Solution {
  region = problem.grid.region
  var now = List.filled(region.volume(), F32(0)), before = List.filled(region.volume(), F32(0))
  var recordings = List.filled(problem.seats.size, List<F32>())
  for step in 0..problem.steps {
    advance(problem.grid, now, edit before)
    swap(edit now, edit before)
    if step < problem.pulse.size { now[region.index_of(problem.source)] += problem.pulse[step] }
    for seat, cell in problem.seats { recordings[seat].push(now[region.index_of(cell)]) }
  }

  Solution { field: now, recordings }
}
