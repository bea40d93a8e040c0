// The spec's main promise: however the work is divided, the results are the plain sweep's, bit for
// bit, with one sample for each seat and step. The program doesn't call anything here.
//
// Both claims are for halls whose pressures stay below 10³⁰ Pa, and for runs that return.
import ./exchange { Turn }
import ./hall { Hall }
import ./planning { TilePlan, SlabPlan }
import ./simulation { Problem, Solution }
import ./slab { Plane, Setup }
import ./space { Cell }
import ./sweep
import ./tables
import ./tiled
import ./wave

// For any tile size, depth and thread count.
pub proof fn tiles_match_the_sweep(room: Hall, steps: Size, plan: TilePlan) {
  claim if Problem(room, steps) returns problem
      and wave.is_bounded(problem)
      and sweep.solve(problem) returns expected
      and tiled.solve(problem, plan) returns found {
    identical(found.field, expected.field)
      and identical(found.recordings, expected.recordings)
      and found.recordings.size == room.seats.size
      and every recording in found.recordings { recording.size == steps }
  }
}

// For any plan that fits the hall, any order of the slabs' turns, and whatever the clock says.
pub proof fn slabs_match_the_sweep(room: Hall, steps: Size, plan: SlabPlan, turns: [Turn]) {
  require plan.fits(room.region), steps > 0

  spec seats = room.seats.size
  claim if Problem(room, steps) returns problem
      and wave.is_bounded(problem)
      and sweep.solve(problem) returns expected
      and Setup(room, steps, plan) returns setup
      and exchange.run_in_any_order(setup, turns) returns some(found) {
    found.samples.size == steps * seats
      and (every step in 0..steps {
        every seat in 0..seats {
          identical(found.samples[step * seats + seat], expected.recordings[seat][step])
        }
      })
      and every z in 0..room.region.z.end {
        if level_bytes(setup, found.field, z) returns bytes { is_level(room, expected, z, bytes) }
      }
  }

  if Problem(room, steps) returns problem
      and wave.is_bounded(problem)
      and sweep.solve(problem) returns expected
      and Setup(room, steps, plan) returns setup
      and exchange.run_in_any_order(setup, turns) returns some(found) {
    prove every step in 0..steps {
      every seat in 0..seats {
        identical(found.samples.get(step * seats + seat), expected.recordings[seat][step])
      }
    } by {
      sample_is_the_sweeps(setup, problem, expected, found.samples, step, seat)
    }

    prove every z in 0..room.region.z.end {
      if level_bytes(setup, found.field, z) returns bytes { is_level(room, expected, z, bytes) }
    } by {
      if level_bytes(setup, found.field, z) returns bytes {
        level_is_the_sweeps(room, setup, problem, expected, z, bytes)
      }
    }
  }
}

// What's saved for one level of the final field.
fn level_bytes(setup: Setup, field: [Plane], z: Int) -> List<u8> {
  region = setup.layout.region
  var bytes = List.filled(4 * region.x.end * region.y.end, u8(0))
  setup.copy_field(field, region.y, z, edit bytes)
  bytes
}

// Whether they're level `z` of the solution's field, as little-endian floats.
spec fn is_level(room: Hall, solution: Solution, z: Int, bytes: [u8]) -> Bool {
  cells = room.region.x.end * room.region.y.end
  every at in 0..cells {
    solution.field.get(z * cells + at) is some(pressure) and bytes.le32(4 * at) == pressure.bits()
  }
}

proof fn sample_is_the_sweeps(
  setup: Setup,
  problem: Problem,
  expected: Solution,
  samples: [F32],
  step: Int,
  seat: Int,
) {
  require setup.matches(problem),
    wave.is_bounded(problem),
    wave.is_solution(problem, expected),
    setup.are_heard(samples, 0, problem.steps)
  require 0 <= step < problem.steps, 0 <= seat < problem.seats.size
  claim identical(samples.get(step * problem.seats.size + seat), expected.recordings[seat][step])

  row = tables.table_row(samples, problem.seats.size, step)
  prove setup.is_heard(row, step + 1)
  slab.slabs_follow_the_formula(setup, problem, problem.seats[seat], step + 1)
}

proof fn level_is_the_sweeps(
  room: Hall,
  setup: Setup,
  problem: Problem,
  expected: Solution,
  z: Int,
  bytes: [u8],
) {
  spec region = room.region

  require setup.matches(problem),
    wave.is_bounded(problem),
    wave.is_solution(problem, expected),
    problem.grid.region == region
  require region.z.has(z),
    bytes.size == 4 * region.x.end * region.y.end,
    setup.has_put(bytes, region.y, z, region.x.end, region.x.end, 0)

  claim is_level(room, expected, z, bytes)

  cells = region.x.end * region.y.end
  prove every at in 0..cells {
    expected.field.get(z * cells + at) is some(pressure) and bytes.le32(4 * at) == pressure.bits()
  } by {
    (x, y) = (at % region.x.end, at / region.x.end)
    wave.read_field(problem, region, expected.field, problem.steps, x, y, z)
    slab.slabs_follow_the_formula(setup, problem, Cell { x, y, z }, problem.steps)
  }
}
