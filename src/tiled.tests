import sim
import ./any_hall
import ./hall_file
import ./planning { Depth, Threads }
import ./sweep
import ./tiling { TileSize }

// `==` on floats would take 0 and -0 to be the same.
fn bits(pressures: [F32]) -> List<u32> { pressures.map(pressure => pressure.bits()) }

fn check_against_sweep(problem: Problem, size: TileSize, depth: Depth, threads: Threads = 3) {
  expected = sweep.solve(problem)
  found = solve(problem, TilePlan { tile: size, depth, threads })
  expect bits(found.field) == bits(expected.field)
  expect found.recordings.size == problem.seats.size
  for seat, recording in found.recordings {
    expect recording.size == problem.steps
    expect bits(recording) == bits(expected.recordings[seat])
  }
}

test "any hall, tile size, depth and thread count give the sweep's bits" (_run: u32) {
  problem = Problem(any_hall.generate(), Sim.below(70))
  size = TileSize {
    x: sim.one_of([2, 5, 15, 16, 17, 32, 99]),
    y: 1 + Sim.below(9),
    z: 1 + Sim.below(9),
  }

  check_against_sweep(problem, size, sim.one_of([1, 2, 3, 4, 5, 8, 17, 100]), 1 + Sim.below(6))
}

// The source and the seats are in cells on either side of the corner where 2x2x2 tiles meet.
const seats_at_a_corner = """
  size 5 4 5
  cell 1
  pulse 40
  wall floor 0.4
  block 4 0 0 5 2 3 0.2
  source 2 1 2
  seat a 1 1 1
  seat b 2 2 2
  seat c 2 2 2
  seat d 2 1 2
  seat e 5 4 5
  """

test "seats in overlapping halos get one sample a step, for every small tile" {
  size = TileSize { x: each(1, 2, 5), y: each(1, 2, 3), z: each(1, 2, 4) }
  check_against_sweep(
    Problem(hall_file.parse(seats_at_a_corner).hall, 23),
    size,
    each(1, 2, 3, 7, 23),
  )
}

test "a tall tile goes round its ring many times" {
  room = hall_file.parse(
    "size 3 3 40\ncell 1\npulse 40\nsource 1 1 19\nseat A 0 0 21\nseat B 2 2 39"
  ).hall
  check_against_sweep(Problem(room, 61), TileSize { x: 3, y: 2, z: each(20, 40) }, each(1, 2, 5, 6))
}

test "halos of over a vector shrink along x" {
  room = hall_file.parse(
    "size 130 2 2\ncell 1\npulse 40\nsource 63 1 1\nseat A 64 0 0\nseat B 5 1 1"
  ).hall
  size = TileSize { x: each(16, 23, 64), y: 2, z: 2 }
  check_against_sweep(Problem(room, 150), size, each(15, 16, 17, 33))
}
