// No proof follows the threads, so this tries them in many orders, in a hall that's quick to run.
import sim
import ./hall_file
import ./planning { SlabPlan }
import ./simulation { Problem }
import ./sweep

const duct =
  "size 14 1 1\ncell 1\npulse 40\nsource 5 0 0\nseat a 3 0 0\nseat b 7 0 0\nseat c 10 0 0"

test "threads that meet in any order give the sweep's bits" {
  (room, steps) = (hall_file.parse(duct).hall, 9)
  expected = sweep.solve(Problem(room, steps))
  (slabs, depth) = each((2, 3), (3, 2), (4, 1))
  setup = Setup(room, steps, SlabPlan { slabs, depth, strip: 9 })

  // A waiting thread polls 10,000 times, which the simulator takes for a hang if it holds one up.
  sim.set_max_delay(0s)
  simulate(only: [], () => {
    with Meeting = Exchange(setup) {
      solve(setup, (take solver) => {
        var samples = List<F32>(), bytes = List.filled(4 * 14, u8(0))
        for _ in 0..steps.ceil_div(depth) { solver.advance(edit samples) }
        solver.copy_field(room.region.y, 0, edit bytes)

        expect samples.map(sample => sample.bits())
          == List.filled_by(3 * steps, at => expected.recordings[at % 3][at / 3].bits())
        expect bytes.load_le32s(bits => bits) == expected.field.map(pressure => pressure.bits())
      })
    }
  })
}
