// The plain solver, which sweeps the whole grid once for each step. It defines the right answer,
// down to the order of each addition, so it's kept simple and shares no stepping code with the
// other two solvers.
part proofs/sweep

import ./simulation { Problem, Solution, silence }
import ./space
import ./wave

// Overwrites `before`, the pressures of one step ago, with those of one step ahead.
fn advance(problem: Problem, step: ProofOnly<Int>, now: [F32], edit before: [F32]) {
  spec region = problem.grid.region
  proved require step >= 0,
    wave.is_field(problem, region, now, step),
    wave.is_field(problem, region, before, step - 1)
  claim is_swept(problem, step, before, before.size), before.size == now.size

  layout = problem.grid
  (length, width, height) = (layout.region.x.end, layout.region.y.end, layout.region.z.end)
  plane = length * width
  for z in 0..height {
    invariant is_swept(problem, step, before, z * plane)

    for y in 0..width {
      invariant is_swept(problem, step, before, z * plane + y * length)

      row_start = layout.row_start(y, z)
      for x in 0..length {
        invariant is_swept(problem, step, before, z * plane + y * length + x)

        at = z * plane + y * length + x
        proof {
          prove at == region.index(x, y, z)
          space.index_finds_cell(region, x, y, z)
          neighbors_in_list(problem, now, step, x, y, z)
        }

        front: F32 = if x > 0 { now[at - 1] } else { 0.0 }
        back: F32 = if x < length - 1 { now[at + 1] } else { 0.0 }
        left: F32 = if y > 0 { now[at - length] } else { 0.0 }
        right: F32 = if y < width - 1 { now[at + length] } else { 0.0 }
        below: F32 = if z > 0 { now[at - plane] } else { 0.0 }
        above: F32 = if z < height - 1 { now[at + plane] } else { 0.0 }

        // Working in differences keeps a uniform pressure from growing, however `coupling` and the
        // gain were rounded. With one rounded weight for each term, it could grow without limit.
        around = ((front + back) + (left + right)) + (below + above)
        pull = layout.coupling * (around - layout.open_faces[row_start + x] * now[at])
        next = before[at] + layout.gains[row_start + x] * (2.0 * (now[at] - before[at]) + pull)
        before[at] = if next.abs() < silence { 0.0 } else { next }
        prove identical(
          wave.sounded(problem, x, y, z, step, before[at]),
          wave.pressure(problem, x, y, z, step + 1),
        ) by {
          unfold wave.pressure(problem, x, y, z, step + 1)
        }
      }
    }
  }
}

pub fn solve(problem: Problem) -> Solution {
  claim wave.is_solution(problem, result)

  region = problem.grid.region
  var now = List.filled(region.volume(), F32(0)), before = List.filled(region.volume(), F32(0))
  var recordings = List.filled(problem.seats.size, List<F32>())
  for step in 0..problem.steps {
    advance(problem, proof_only(step), now, edit before)
    swap(edit now, edit before)
    spec swept = now
    if step < problem.pulse.size { now[region.index_of(problem.source)] += problem.pulse[step] }
    proof source_is_sounded(problem, step, swept, now)
    for seat, cell in problem.seats {
      invariant every other, place in problem.seats {
        wave.is_recording(
          problem,
          place,
          recordings[other],
          if other < seat { step + 1 } else { step },
        )
      }

      proof wave.read_field(problem, region, now, step + 1, cell.x, cell.y, cell.z)
      recordings[seat].push(now[region.index_of(cell)])
    }
  }

  Solution { field: now, recordings }
}
