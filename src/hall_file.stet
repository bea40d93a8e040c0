// Reads a hall description, whose format is in README.md. Nothing in it is ignored: a line that
// can't be honored is refused.
import ./hall { Absorption, Block, Hall, Seat, Wall }
import ./scale { Millimeters, MillimetersPerSecond, Scale, StepsPerSecond }
import ./space { Cell, Region, Span, max_cells }

const speed_in_air = 343_000

// The default pulse is this many cells long at its strongest pitch, so it keeps its shape well.
const usual_wavelength = 16

// A pulse reaches 2.5 times its strongest pitch, and the grid can't carry waves of under 3.2 cells.
const shortest_wavelength = 8

// A longer wave rings against the grid's leak, which gives echoes that the hall doesn't have.
const longest_wavelength = 128

// The grid's surfaces reflect a little too much, and above this absorption that's much of the echo.
const highest_accurate_absorption = 0.9

type Thousandths = Decimal(3)

// `line` is none if no one line is at fault.
pub data Refusal { line: Int?, reason: Text }

// A line that's honored, but gives less accurate results than it seems to ask for.
pub data Warning { line: Int, reason: Text }

// `absorption_warning` is for the first line whose absorption is too high to be accurate.
pub data Parsed { hall: Hall, absorption_warning: Warning? }

table Keyword | operands: Str                  | repeats: Bool {
  size        | "LENGTH WIDTH HEIGHT"          | false
  cell        | "METERS"                       | false
  speed       | "METERS_PER_SECOND"            | false
  rate        | "STEPS_PER_SECOND"             | false
  pulse       | "HERTZ"                        | false
  source      | "X Y Z"                        | false
  wall        | "SIDE ABSORPTION"              | true
  block       | "X1 Y1 Z1 X2 Y2 Z2 ABSORPTION" | true
  seat        | "NAME X Y Z"                   | true
}

type Line { number: Int, keyword: Keyword, operands: List<Text> }

fn Line.refusal(self, reason: Str) -> Refusal { Refusal { line: @number, reason } }

// Reads a number with up to three decimal places, as a count of thousandths.
fn Line.thousandths(self, at: Int) -> Int {
  number = Thousandths.read(@operands[at])
    else fail @refusal("expected a number with at most 3 decimal places, not {@operands[at]}")
  number.units
}

fn Line.length(self, at: Int) -> Millimeters {
  Millimeters.of(@thousandths(at)) else fail @refusal("a length must be from 0.001 to 1000000")
}

// Every absorption is read through this, so none that's too high to be accurate goes unnoticed.
type AbsorptionReader { high_lines: List<Int> = [] }

fn AbsorptionReader.read(edit self, line: Line, at: Int) -> Absorption {
  share = line.operands[at].to_float()
    else fail line.refusal("expected a number, not {line.operands[at]}")
  if share < 0.0 {
    fail line.refusal("unstable: a negative absorption would add energy at each echo")
  }

  absorption = Absorption.of(share) else fail line.refusal("absorption must be from 0 to 1")
  if absorption > highest_accurate_absorption { @high_lines.push(line.number) }
  absorption
}

fn AbsorptionReader.warning(self) -> Warning? {
  reason = "a surface with an absorption above {highest_accurate_absorption} "
    + "reflects more than its absorption says"
  Warning { line: try @high_lines.min(), reason }
}

type Description { lines: List<Line> }

fn Description.read(text: Str) -> Description {
  var description = Description { lines: [] }

  // A lone CR ends a line too, or a comment would hide the lines after it.
  rows = text.trim_prefix("\u{feff}").replace("\r\n", "\n").replace("\r", "\n")
  for index, row in rows.lines() {
    (content, _) = row.cut('#')
    words = content.words().list()
    first = words.first() else continue
    keyword = Keyword.from_name(first)
      else fail Refusal { line: index + 1, reason: "unknown keyword {first}" }
    line = Line { number: index + 1, keyword, operands: words[1..].map(word => "{word}") }

    if line.operands.size != keyword.operands.words().count() {
      fail line.refusal("expected {keyword.name} {keyword.operands}")
    }

    if not keyword.repeats and description.optional(keyword) is some(earlier) {
      fail line.refusal("{keyword.name} was already given on line {earlier.number}")
    }

    description.lines.push(line)
  }

  description
}

fn Description.all(self, keyword: Keyword) -> List<Line> {
  @lines.filter(line => line.keyword == keyword)
}

fn Description.optional(self, keyword: Keyword) -> Line? { @all(keyword).first() }

fn Description.required(self, keyword: Keyword) -> Line {
  @optional(keyword)
    else fail Refusal { line: none, reason: "missing a line: {keyword.name} {keyword.operands}" }
}

fn read_rate(word: Str) -> StepsPerSecond? { StepsPerSecond.of(try word.to_int()) }

fn read_scale(description: Description) -> Scale {
  claim if succeeds { scale.is_steady(result.cell, result.speed, result.rate) }

  cell = description.required(:cell).length(0)
  speed: MillimetersPerSecond = if description.optional(:speed) is some(line) {
    MillimetersPerSecond.of(line.thousandths(0))
      else fail line.refusal("the speed must be from 0.001 to 1000000")
  } else {
    speed_in_air
  }

  rate_line = description.optional(:rate)
  rate: StepsPerSecond = if rate_line is some(line) {
    read_rate(line.operands[0])
      else fail line.refusal("the rate must be a whole number from 1 to 2000000000")
  } else {
    scale.lowest_stable_rate(cell, speed)
  }

  chosen = Scale(cell, speed, rate) catch unstable {
    reason = "unstable: this cell size and speed need a rate of at least {unstable.lowest_rate}"
    fail Refusal { line: rate_line?.number, reason }
  }

  if rate > chosen.highest_steady_rate() {
    reason = "unstable: rounding errors would grow at a rate above {chosen.highest_steady_rate()}"
    fail Refusal { line: rate_line?.number, reason }
  }

  chosen
}

// Its wavelength, speed ÷ pulse, is over 128 cells or over twice the hall's longest side. But one
// of 16 cells or less is never too low.
spec fn is_too_low(millihertz: Int, grid_scale: Scale, region: Region) -> Bool {
  (speed, per_cell) = (1000 * grid_scale.speed, millihertz * grid_scale.cell)
  longest_side = max(region.x.size(), max(region.y.size(), region.z.size()))
  (speed > 128 * per_cell or speed > 2 * longest_side * per_cell) and speed > 16 * per_cell
}

// In millihertz, rounded up. A wave that's below the hall's lowest resonance rings against the leak
// too, but the default pulse has to suit any hall.
fn lowest_pulse(grid_scale: Scale, region: Region) -> Int {
  longest_side = max(region.x.size(), max(region.y.size(), region.z.size()))
  wavelength = (2 * longest_side).clamp(usual_wavelength, longest_wavelength)
  (1000 * grid_scale.speed).ceil_div(wavelength * grid_scale.cell)
}

fn read_pulse(description: Description, grid_scale: Scale, region: Region) -> F64 {
  // A pulse that's given is used, unless it's too low or too high.
  claim if description.optional(:pulse) is some(given)
      and Thousandths.read(given.operands[0]) is some(pitch) {
    wanted = F64(pitch.units) / 1000.0
    is_too_high = wanted > grid_scale.frequency_of_wavelength(8)
    if is_too_low(pitch.units, grid_scale, region) or is_too_high {
      fails
    } else {
      succeeds and result == wanted
    }
  }

  line =
    description.optional(:pulse) else return grid_scale.frequency_of_wavelength(usual_wavelength)
  (millihertz, lowest) = (line.thousandths(0), lowest_pulse(grid_scale, region))
  if millihertz < lowest {
    limit = Thousandths.units(lowest).text().without_trailing_zeros()
    fail line.refusal("with this hall and cell size, the pulse must be at least {limit} Hz")
  }

  hertz = F64(millihertz) / 1000.0
  highest = grid_scale.frequency_of_wavelength(shortest_wavelength)
  if hertz > highest {
    fail line.refusal("with this cell size, the pulse must be at most {highest} Hz")
  }

  hertz
}

fn read_walls(description: Description, edit absorptions: AbsorptionReader) -> [Absorption; 6] {
  var walls: [Absorption; 6] = [0.0; 6], seen = Set<Text>()
  for line in description.all(:wall) {
    side = line.operands[0]
    wall = Wall.from_name(side)
      else fail line.refusal("a wall is front, back, left, right, floor or ceiling, not {side}")
    if not seen.add(side) { fail line.refusal("wall {side} was already given") }
    walls[Int(wall)] = absorptions.read(line, 1)
  }

  walls
}

// Turns distances along one side of the hall into cells.
type Ruler { length: Millimeters, cell: Millimeters }

// How many cells have their centers before this distance.
fn Ruler.centers_before(self, distance: Int) -> Int { (2 * distance - @cell).ceil_div(2 * @cell) }

fn Ruler.cell_count(self) -> Int { @centers_before(@length) }

fn Ruler.distance(self, line: Line, at: Int) -> Int {
  distance = line.thousandths(at)
  if not (0 <= distance <= @length) { fail line.refusal("{line.operands[at]} is outside the hall") }
  distance
}

// A point on the far wall, or in the sliver before it that no cell covers, is in the last cell.
fn Ruler.position(self, line: Line, at: Int) -> Int {
  min(@distance(line, at) / @cell, @cell_count() - 1)
}

// The cells whose centers are between two of a block's corners.
fn Ruler.span(self, line: Line, at: Int) -> Span {
  a = @centers_before(@distance(line, at))
  b = @centers_before(@distance(line, at + 3))
  if a == b {
    fail line.refusal("the block is too thin to cover the center of any cell")
  }

  Span { start: min(a, b), end: max(a, b) }
}

type Rulers { x: Ruler, y: Ruler, z: Ruler }

fn Rulers.read(line: Line, cell: Millimeters) -> Rulers {
  x = Ruler { length: line.length(0), cell }
  y = Ruler { length: line.length(1), cell }
  z = Ruler { length: line.length(2), cell }
  cells = i128(x.cell_count()) * i128(y.cell_count()) * i128(z.cell_count())
  if cells == 0 {
    fail line.refusal("each side of the hall must be longer than half a cell")
  }

  if cells > max_cells { fail line.refusal("{cells} cells won't fit in memory") }
  Rulers { x, y, z }
}

fn Rulers.block(self, line: Line, edit absorptions: AbsorptionReader) -> Block {
  region = Region { x: @x.span(line, 0), y: @y.span(line, 1), z: @z.span(line, 2) }
  Block { region, absorption: absorptions.read(line, 6) }
}

fn Rulers.cell_in_air(self, line: Line, at: Int, blocks: [Block]) -> Cell {
  cell = Cell {
    x: @x.position(line, at),
    y: @y.position(line, at + 1),
    z: @z.position(line, at + 2),
  }

  if blocks.any(block => block.region.has(cell)) {
    fail line.refusal("the {line.keyword.name} is in a cell that a block fills")
  }

  cell
}

// A name goes into the results unquoted, so it can't hold a comma or start a spreadsheet formula.
fn is_seat_name(name: Str) -> Bool {
  not name.starts_with("-")
    and name.bytes.all(byte => byte.is_letter() or byte.is_digit() or byte is '-' | '_' | '.')
}

fn read_seats(description: Description, rulers: Rulers, blocks: [Block]) -> List<Seat> {
  _ = description.required(:seat)
  var seats = List<Seat>(), names = Set<Text>()
  for line in description.all(:seat) {
    name = line.operands[0]
    if not is_seat_name(name) {
      fail line.refusal("a seat's name has only A-Z, a-z, 0-9, _, . and -, and can't start with -")
    }

    if hall.leading_columns.has(name) {
      fail line.refusal("a seat can't be named {name}, which is a column of pressure.csv")
    }

    if not names.add(name) { fail line.refusal("seat {name} was already given") }
    seats.push(Seat { name, cell: rulers.cell_in_air(line, 1, blocks), line: line.number })
  }

  seats
}

pub fn parse(text: Str) -> Parsed {
  // A Scale's rate can't be too low. This is the other limit.
  claim if succeeds {
    scale.is_steady(result.hall.scale.cell, result.hall.scale.speed, result.hall.scale.rate)
  }

  description = Description.read(text)
  grid_scale = read_scale(description)
  rulers = Rulers.read(description.required(:size), grid_scale.cell)
  region = Region.of_size(rulers.x.cell_count(), rulers.y.cell_count(), rulers.z.cell_count())
  var absorptions = AbsorptionReader {}
  blocks = description.all(:block).map(line => rulers.block(line, edit absorptions))

  room = Hall {
    scale: grid_scale,
    region,
    walls: read_walls(description, edit absorptions),
    source: rulers.cell_in_air(description.required(:source), 0, blocks),
    pulse_hertz: read_pulse(description, grid_scale, region),
    seats: read_seats(description, rulers, blocks),
    blocks,
  }

  Parsed { hall: room, absorption_warning: absorptions.warning() }
}
