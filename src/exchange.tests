import sim
import ./any_hall
import ./hall { Hall }
import ./hall_file
import ./planning { SlabPlan }
import ./simulation { Problem }
import ./sweep

// Runs the slabs on one thread, in any order that the exchange allows, with erratic times that keep
// the cuts moving. Returns the samples and the field.
fn solve(setup: Setup, edit meeting: Exchange) -> (List<F32>, List<Plane>) {
  var samples = List<F32>()
  var slabs = List.filled_by(setup.plan.slabs, k => Slab(setup, piece(meeting.cuts, k)))

  loop {
    index = sim.one_of(List.filled_by(slabs.size, k => k).filter(k => meeting.has_orders(k)))
    Orders { round, received, recordings, field } = meeting.take_orders(index)
    setup.merge(recordings, edit samples)
    if round is some(next) {
      time = sim.one_of([0s, 1us, 1ms, 1ms, 2ms, 1s])
      meeting.hand_in(index, carry_out(setup, edit slabs[index], next, received), time)
    } else if index == 0 {
      return (samples, field)
    }
  }
}

fn check_against_sweep(room: Hall, steps: Size, plan: SlabPlan) {
  (expected, setup) = (sweep.solve(Problem(room, steps)), Setup(room, steps, plan))
  var meeting = Exchange(setup)
  (samples, field) = solve(setup, edit meeting)

  // `==` on floats would take 0 and -0 to be the same.
  expect samples.size == steps * room.seats.size
  for at, sample in samples {
    expect sample.bits() == expected.recordings[at % room.seats.size][at / room.seats.size].bits()
  }

  (length, width) = (room.region.x.size(), room.region.y.size())
  var bytes = List.filled(4 * room.region.volume(), u8(0xff))
  for z in 0..room.region.z.end {
    edit level = bytes.chunk(z, 4 * length * width)
    setup.copy_field(field, Span { start: 0, end: width / 2 }, z, edit level)
    setup.copy_field(
      field,
      Span { start: width / 2, end: width },
      z,
      edit level[4 * length * (width / 2)..],
    )
  }

  expect bytes.load_le32s(bits => bits) == expected.field.map(pressure => pressure.bits())
}

fn any_plan(room: Hall) -> SlabPlan {
  depth = sim.one_of([1, 2, 3, 4, 5, 8, 17])
  most_slabs = max(room.region.x.size() / (2 * depth), 1)
  slabs = sim.one_of([most_slabs, 1 + Sim.below(most_slabs)])
  SlabPlan { slabs, depth, strip: sim.one_of([1, 2, 3, 5, 99]) }
}

test "any long hall, however it's cut into slabs and strips, gives the sweep's bits" (_run: u32) {
  room = any_hall.generate()
  check_against_sweep(room, 1 + Sim.below(70), any_plan(room))
}

test "so does any wide hall" (_run: u32) {
  room = any_hall.generate_wide()
  check_against_sweep(room, 1 + Sim.below(60), any_plan(room))
}

test "so does each size of row, with walls in the first and last lanes" {
  (vectors, padding) = (each(1..=22), each(0, 5))
  width = 16 * vectors - padding
  room = hall_file.parse(
    "size 2 {width} 2\ncell 1\npulse 40\nwall right 0.3\nblock 0 2 0 1 4 1 0.5\n"
      + "source 1 {each(0, width - 4)} 1\nseat A 0 0 0\nseat B 1 {width} 0"
  ).hall

  check_against_sweep(room, 30, SlabPlan { slabs: 1, depth: 4, strip: 9 })
}

test "seats and a source in overlapping halos get one sample a step" {
  seats = List.filled_by(12, x => "seat s{x} {x} {x % 3} {x % 4}\n").join("")
  room =
    hall_file.parse("size 12 3 4\ncell 1\npulse 40\nsource {each(0, 3, 4, 11)} 1 2\n{seats}").hall
  (slabs, depth) = each((6, 1), (3, 2), (2, 3), (1, 23))
  check_against_sweep(room, 23, SlabPlan { slabs, depth, strip: each(1, 3) })
}

test "silent planes are skipped, ahead of the wave and behind a block that seals the hall" {
  room = hall_file.parse(
    "size 200 2 2\ncell 1\nblock 60 0 0 61 2 2 0\nsource 70 0 0\nseat A 9 0 0\nseat B 120 1 1"
  ).hall

  plan = SlabPlan { slabs: each(1, 3), depth: 5, strip: 9 }
  check_against_sweep(room, 100, plan)

  setup = Setup(room, 100, plan)
  var meeting = Exchange(setup)
  _ = solve(setup, edit meeting)
  expect meeting.loud.start == 61 and 140 < meeting.loud.end < 165
}

// Its claim would also hold if it never finished.
test "the proved run finishes, once every slab has had a turn for each round" (_run: u32) {
  (room, steps) = (any_hall.generate(), 1 + Sim.below(30))
  plan = any_plan(room)
  var turns = List<Turn>()
  for _ in 0..=steps.ceil_div(plan.depth) {
    for index in 0..plan.slabs { turns.push(Turn { index, time: sim.one_of([0s, 1ms, 1s]) }) }
  }

  found = run_in_any_order(Setup(room, steps, plan), turns) else panic("it had enough turns")
  expect found.samples.size == steps * room.seats.size and found.field.size == room.region.x.end
}
