// These compare the solver with what acoustics says, and not with other code.
import ./any_hall
import ./hall { Hall }
import ./hall_file
import ./simulation

// The time and the pressure of the largest sample between two times, in milliseconds.
fn peak_between(room: Hall, recording: [F32], from: F64, to: F64) -> (F64, F64) {
  var peak = (0.0, 0.0)
  for sample, pressure in recording {
    time = 1000.0 * simulation.sample_seconds(room, sample)
    if from <= time < to and F64(pressure).abs() > peak.1.abs() { peak = (time, F64(pressure)) }
  }

  peak
}

fn loudest(samples: [F32]) -> F32 {
  expect samples.all(sample => sample.is_finite())
  samples.map(sample => sample.abs()).max() else panic("there are samples")
}

test "direct sound travels at its speed, and falls off from 1 pascal at 1 meter" {
  room = hall_file.parse("size 9 9 9\ncell 0.25\nsource 4 4 4\nseat A 5 4 4\nseat B 5 5 4.5").hall
  recordings = solve(Problem(room, 56)).recordings
  for seat, meters in [1.0, 1.5] {
    (time, pressure) = peak_between(room, recordings[seat], -20.0, 20.0)
    expect time.is_near(meters / 0.343, 0.25)
    expect (pressure * meters).is_near(1.0, 0.04)
  }
}

// The energy between two times, and the time of its center, in milliseconds.
fn energy_between(room: Hall, recording: [F32], from: F64, to: F64) -> (F64, F64) {
  var energy = 0.0, moment = 0.0
  for sample, pressure in recording {
    time = 1000.0 * simulation.sample_seconds(room, sample)
    if from <= time < to {
      energy += F64(pressure).powi(2)
      moment += F64(pressure).powi(2) * time
    }
  }

  (energy, moment / energy)
}

// A duct that's one cell across carries a plane wave, which meets the far end head on. In each of
// these, the echo's path is 29.75 meters longer than the direct one.
test "an echo comes on time, with the energy that the surface didn't absorb" {
  absorption = each(0.0, 0.36, 0.75, 1.0)
  (shape, far_end) = each(
    ("size 60 0.25 0.25\nsource 40 0 0\nseat A 45 0 0", "wall back"),
    ("size 0.25 60 0.25\nsource 0 19.9 0\nseat A 0 14.9 0", "wall left"),
    ("size 0.25 0.25 60\nsource 0 0 40\nseat A 0 0 45", "wall ceiling"),
    ("size 62 0.25 0.25\nsource 40 0 0\nseat A 45 0 0", "block 60 0 0 62 0.25 0.25"),
  )

  room = hall_file.parse("{shape}\n{far_end} {absorption}\ncell 0.25\npulse 30").hall
  recording = solve(Problem(room, 520)).recordings[0]
  (direct, direct_time) = energy_between(room, recording, -50.0, 58.0)
  (echo, echo_time) = energy_between(room, recording, 58.0, 170.0)
  expect (echo / direct).is_near(1.0 - absorption, 0.005)
  if absorption < 1.0 { expect (echo_time - direct_time).is_near(29.75 / 0.343, 0.3) }
}

test "no sound passes through a block that seals the hall" {
  room = hall_file.parse(
    "size 4 1 1\ncell 0.25\nblock 2 0 0 2.25 1 1 0.5\nsource 1 0 0\nseat A 1.9 0 0\nseat B 2.3 0 0"
  ).hall

  recordings = solve(Problem(room, 200)).recordings
  expect loudest(recordings[0]) > 0.1
  expect loudest(recordings[1]) == 0.0
}

test "a rigid hall at the edge of stability rings on without growing" {
  room = hall_file.parse(
    "size 0.006 0.005 0.004\ncell 0.001\nspeed 10.864\nrate 18817\npulse 1358\n"
      + "source 0 0 0\nseat A 0.006 0.005 0.004"
  ).hall

  recording = solve(Problem(room, 20_000)).recordings[0]
  expect (loudest(recording[18_000..]) / loudest(recording[..2000])).is_near(1.0, 0.2)
}

test "no hall blows up" (_run: u32) {
  solution = solve(Problem(any_hall.generate(), 300))
  expect loudest(solution.field) <= 2.0 * loudest(solution.recordings[0][..100])
}

test "rounding errors don't build up in a sealed, rigid pocket" {
  (size, rate) = (each("0.25 0.25 0.25", "0.75 0.5 0.25"), each(2377, 6860))
  room = hall_file.parse("size {size}\ncell 0.25\nrate {rate}\nsource 0 0 0\nseat A 0 0 0").hall
  recording = solve(Problem(room, 1_000_000)).recordings[0]
  expect loudest(recording[900_000..]) < 0.2 * loudest(recording[..1000])
}
