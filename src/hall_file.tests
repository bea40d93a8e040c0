import sim

const smallest = "size 10 6 4\ncell 0.25\nsource 1 3 1.5\nseat A1 8 2 1.2\n"

const full = """
  size 10 6.1 4.2  # meters
  cell 0.25
  speed 340
  rate 3000
  pulse 100

  wall floor 0.5
  wall back 1
  block 2 6 1 0 0.2 0 0.1
  source 1 3 1.5
  seat A1 8 2 1.2
  seat corner 10 6.1 0
  """

// Returns the refusal as "LINE: REASON", with 0 if it has no line.
fn refusal_of(text: Str) -> Text {
  _ = parse(text) catch refusal { return "{refusal.line else 0}: {refusal.reason}" }
  "accepted"
}

test "a description is measured in cells" {
  room = parse(full).hall
  expect room.region == Region.of_size(40, 24, 17)
  expect (room.scale.cell, room.scale.speed, room.scale.rate) == (250, 340_000, 3000)
  expect room.pulse_hertz == 100.0
  expect room.walls == [0.0, 1.0, 0.0, 0.0, 0.5, 0.0]
  stage = Region { ..Region.of_size(8, 0, 4), y: Span { start: 1, end: 24 } }
  expect room.blocks == [Block { region: stage, absorption: 0.1 }]
  expect room.source == Cell { x: 4, y: 12, z: 6 }
  expect room.seats == [
    Seat { name: "A1", cell: Cell { x: 32, y: 8, z: 4 }, line: 11 },
    Seat { name: "corner", cell: Cell { x: 39, y: 23, z: 0 }, line: 12 },
  ]
}

test "the defaults are air, the lowest stable rate and rigid walls" {
  room = parse(smallest).hall
  expect (room.scale.speed, room.scale.rate, room.pulse_hertz) == (343_000, 2377, 85.75)
  expect room.walls == [0.0; 6]
}

test "unstable settings are refused" {
  expect refusal_of(smallest + "rate 2377") == "accepted"
  expect refusal_of(smallest + "rate 2376")
    == "5: unstable: this cell size and speed need a rate of at least 2377"
  expect refusal_of(smallest + "rate 6860") == "accepted"
  expect refusal_of(smallest + "rate 6861")
    == "5: unstable: rounding errors would grow at a rate above 6860"
  expect refusal_of(smallest + "rate 2377\nspeed 344").starts_with("5: unstable")
  expect refusal_of(smallest + "wall left -0.01").starts_with("5: unstable")
  expect refusal_of(smallest + "block 4 0 0 5 1 1 -1").starts_with("5: unstable")
}

test "the warning names the first high absorption, whether it's a wall's or a block's" {
  (wall, block) = ("wall back 0.95\n", "block 4 0 0 5 1 1 1\n")
  expect parse(smallest + "wall left 0.9\n").absorption_warning is none
  expect parse(smallest + each(wall + block, block + wall)).absorption_warning?.line == 5
}

table BadLine    | text: Str               | reason: Str {
  unknown        | "door 1"                | "unknown keyword door"
  short          | "seat B 1 1"            | "expected seat NAME X Y Z"
  long           | "speed 1 2"             | "expected speed METERS_PER_SECOND"
  repeated       | "cell 0.5"              | "cell was already given on line 2"
  too_exact      | "seat B 1 1 1.0001"     | "at most 3 decimal places"
  outside        | "seat B 10.001 1 1"     | "10.001 is outside the hall"
  negative       | "seat B 1 -1 1"         | "-1 is outside the hall"
  same_name      | "seat A1 1 1 1"         | "seat A1 was already given"
  formula        | "seat =1+1 1 1 1"       | "a seat's name has only"
  no_speed       | "speed 0"               | "the speed must be"
  split_rate     | "rate 2400.5"           | "the rate must be a whole number"
  high_pulse     | "pulse 171.501"         | "at most 171.5 Hz"
  no_pulse       | "pulse 0"               | "at least 17.15 Hz"
  minus_pulse    | "pulse -50"             | "at least 17.15 Hz"
  unknown_wall   | "wall roof 0.1"         | "not roof"
  over_absorbing | "wall left 1.1"         | "absorption must be from 0 to 1"
  not_a_number   | "wall left nan"         | "expected a number, not nan"
  thin_block     | "block 4 0 0 4.1 1 1 0" | "too thin"
  block_outside  | "block 4 0 0 5 1 4.1 0" | "4.1 is outside the hall"
}

test "a line that can't be honored is refused" {
  bad = each(BadLine.all)
  refusal = refusal_of(smallest + bad.text)
  expect refusal.starts_with("5: ") and refusal.contains(bad.reason)
}

test "lines that contradict each other are refused" {
  expect refusal_of(smallest + "block 7 0 0 9 6 2 0")
    == "4: the seat is in a cell that a block fills"
  expect refusal_of(smallest + "block 0 0 0 2 6 2 0")
    == "3: the source is in a cell that a block fills"
  expect refusal_of(smallest + "wall left 0\nwall left 1") == "6: wall left was already given"
  expect refusal_of(smallest.replace("0.25", "8")).ends_with("longer than half a cell")
  expect refusal_of("size 1000000 1000000 1000000\ncell 0.001").ends_with("won't fit in memory")
}

test "a missing line is named" {
  keyword = each("size", "cell", "source", "seat")
  expect refusal_of(smallest.replace(keyword, "#")).starts_with("0: missing a line: {keyword} ")
}

test "whatever the numbers, a hall is refused or has its seats and source inside it" (changes: u8) {
  odd = ["0", "-1", "0.001", "0.126", "4", "1000000", "9223372036854775.807", "1e99", "inf", "é"]
  var rows = full.lines().map(row => row.words().map(word => "{word}"))
  for _ in 0..=changes % 3 {
    edit row = rows[Sim.below(rows.size)]
    if row.size > 1 { row[1 + Sim.below(row.size - 1)] = sim.one_of(odd) }
  }

  room = (parse(rows.map(row => row.join(" ")).join("\n")) catch _ { return }).hall
  expect room.region.has(room.source)
  expect room.seats.all(seat => room.region.has(seat.cell))
}

test "a comment ends at a lone carriage return" {
  room = parse(smallest + "# From a spreadsheet\rseat B 1 1 1\rwall back 1\r").hall
  expect room.seats.map(seat => seat.name) == ["A1", "B"]
  expect room.walls[Int(Wall.back)] == 1.0
}

type LineEnd = lf | cr_lf | cr

test "line ends and comments change neither the hall nor a refusal's line" (
  ends: [(LineEnd, Bool); 12],
) {
  var text = ""
  for at, row in full.lines() {
    (end, has_comment) = ends[at]

    // The space keeps a blank line's LF from joining a CR before it.
    text.add(if has_comment { "{row}# seat X 1 1 1" } else { "{row} " })
    text.add(match end {
      :lf => "\n"
      :cr_lf => "\r\n"
      :cr => "\r"
    })
  }

  expect parse(text) == parse(full)
  expect refusal_of(text + "door 1") == "13: unknown keyword door"
}

test "a seat can't take the name of one of pressure.csv's own columns" {
  name = each("step", "time_ms")
  expect refusal_of(smallest + "seat {name} 1 1 1")
    == "5: a seat can't be named {name}, which is a column of pressure.csv"
}

// The model: whether speed ÷ pulse is a wavelength that's allowed in a hall of this many cells.
fn is_high_enough(millihertz: Int, cell: Int, speed: Int, sides: [Int]) -> Bool {
  cells = (1000 * speed).ceil_div(millihertz * cell)
  cells <= 16 or (cells <= 128 and sides.any(side => cells <= 2 * side))
}

test "a low pulse is refused by its wavelength, and told the lowest that will do" (_run: u32) {
  cell = sim.one_of([1, 50, 250, 1 + Sim.below(2000)])
  speed = sim.one_of([320_000, 343_000, 1000 + Sim.below(999_999_000)])
  sides = List.filled_by(3, _ => sim.one_of([1, 8, 9, 63, 64, 65, 1 + Sim.below(80)]))

  // Each length is rounded to its whole cells, from above or below.
  lengths = sides.map(side => Thousandths.units(side * cell + Sim.below(cell) - (cell - 1) / 2))
  text = "size {lengths[0]} {lengths[1]} {lengths[2]}\n"
    + "cell {Thousandths.units(cell)}\nspeed {Thousandths.units(speed)}\n"
    + "source 0 0 0\nseat a 0 0 0\n"
  expect refusal_of(text) == "accepted"

  refusal = refusal_of(text + "pulse 0.001")
  expect refusal.starts_with("6: ") and refusal.ends_with(" Hz")
  (_, some(given)) = refusal.trim_suffix(" Hz").cut_text("at least ") else panic("it gives one")
  lowest = (Thousandths.read(given) else panic("it has three decimals at most")).units

  highest = 1000 * speed / (8 * cell)
  for millihertz in [lowest - 1, lowest, 1 + Sim.below(lowest), 1 + Sim.below(highest)] {
    is_accepted = is_high_enough(millihertz, cell, speed, sides)
    expect is_accepted == (millihertz >= lowest)
    expect refusal_of(text + "pulse {Thousandths.units(millihertz)}")
      == if is_accepted { "accepted" } else { refusal }
  }
}
