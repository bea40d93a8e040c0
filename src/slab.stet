// A *slab* is a tile that has the hall's full width and height.
//
// It keeps its planes from round to round, and advances them in place, so there's only one copy of
// the field. Toward each neighbor it has a private halo of `depth` planes. Those are used up by the
// end of a round, so it refills them with copies of its own outer planes, and sends them to the
// neighbor to be that slab's next halo.
part proofs/slab_model
part proofs/slab_silence
part proofs/slab_wavefront
part proofs/slab_round
part proofs/slab_samples, proofs/slab_answer

import ./folded { FoldedGrid, Place, Vector, silent }
import ./grid { Grid, lanes }
import ./hall { Block, Hall }
import ./planning { SlabPlan }
import ./simulation { Problem }
import ./space { Cell, Region, Span }
import ./stencil { Around, Band, advance_band, vector_ahead }
import ./tables { is_only_change, table_row }
import ./tiling { valid_region }
import ./wave

// The pressures at one x, as a *sheet* of rows for even steps and then one for odd steps. Before,
// between and after them is a row of zeros, for the floor and the ceiling.
pub type Plane = List<Vector>

pub fn plane_size(region: Region) -> Int { (2 * region.z.size() + 3) * folded.row_size(region) }

// `seat` is a position in the hall's list of seats.
type Microphone { seat: Int, cell: Cell, place: Place }

// All that stays the same through a run.
pub type Setup {
  pub readonly layout: FoldedGrid,
  pub readonly plan: SlabPlan,
  pub readonly steps: Size,
  pub readonly source: Cell,
  pub readonly seats: List<Cell>,
  pulse: List<F32>,
  microphones: List<Microphone>,  // These are in order of x.
  microphones_before: List<Int>,  // For each x, and for the hall's length.
}
  claim @layout.region.has(@source), @plan.fits(@layout.region)
  // Each seat has a microphone, and each microphone is at its seat.
  claim every seat in 0..@seats.size {
    any microphone in @microphones { microphone.seat == seat }
  }
  claim every microphone in @microphones {
    @seats.get(microphone.seat) == microphone.cell
      and @layout.region.has(microphone.cell)
      and microphone.place.vector == microphone.cell.y % @layout.row_size
      and microphone.place.lane == microphone.cell.y / @layout.row_size
  }
  claim @microphones_before.size == @layout.region.x.end + 1
  claim every x, count in @microphones_before {
    0 <= count <= @microphones.size
      and every index, microphone in @microphones { (index < count) == (microphone.cell.x < x) }
  }

pub fn Setup.new(room: Hall, steps: Size, plan: SlabPlan) -> Setup {
  proved require plan.fits(room.region)
  require plan.slabs == 1 or room.region.x.size() >= 2 * plan.depth * plan.slabs
  claim result.plan == plan, result.steps == steps
  claim if Problem(room, steps) returns problem { result.matches(problem) }

  (layout, source) = (FoldedGrid(room), room.source)
  var microphones = List.filled_by(room.seats.size, seat => {
    cell = room.seats[seat].cell
    Microphone { seat, cell, place: layout.place(cell.y) }
  })

  microphones.sort_by_int(microphone => microphone.cell.x)
  microphones_before = List.filled_by(room.region.x.end + 1, x => {
    microphones.partition_point(microphone => microphone.cell.x < x)
  })

  pulse = simulation.pulse(room, layout.gain(source.x, source.y, source.z), steps)
  seats = room.seats.map(seat => seat.cell)
  setup = Setup { layout, plan, steps, source, seats, pulse, microphones, microphones_before }
  proof if Problem(room, steps) returns problem {
    source_has_its_gain(setup.layout, problem.grid, grid.solids_in(room), source)
    grids_agree(setup, problem.grid, grid.solids_in(room))
    prove setup.seats == problem.seats
    prove identical(setup.pulse, problem.pulse)
  }

  setup
}

// Where a row is in its plane, after `steps` steps.
fn Setup.row_start(self, z: Int, steps: Int) -> Int {
  claim if steps >= 0 { result == @offset(z, steps % 2) }

  ((steps & 1) * (@layout.region.z.end + 1) + z + 1) * @layout.row_size
}

fn Setup.silent_planes(self, count: Int) -> List<Plane> {
  claim result.size == max(count, 0)
  claim every plane in result {
    is_zeros(plane) and plane.size == @offset(@layout.region.z.end + 1, 1)
  }

  claim @are_planes(result)

  List.filled_by(count, _ => List.filled(plane_size(@layout.region), silent))
}

fn Setup.microphones_in(self, planes: Span) -> [Microphone] {
  @microphones[@microphones_before[planes.start]..@microphones_before[planes.end]]
}

// What one slab's seats heard in a round, in a row for each step.
pub type Recording { pub readonly round: Round, samples: List<F32> }

// Fills in every seat's sample for one step of a round.
fn Setup.merge_step(self, recordings: [Recording], lag: Int, edit row: [F32]) {
  spec first_step = recordings.first()?.round.first_step else 0
  spec depth = recordings.first()?.round.depth else 0
  spec is_ready = @are_complete(recordings, first_step, depth)
    and 0 <= lag < depth
    and (old row).size == @seats.size
  claim if is_ready { @is_heard(row, first_step + lag + 1) }

  for k, recording in recordings {
    invariant if is_ready {
      @has_merged(
        row,
        if k == 0 { 0 } else { @count_before(recordings[k - 1].round.core.end) },
        first_step + lag + 1,
      )
    }

    owned = @microphones_in(recording.round.core)
    heard = recording.samples.chunk(lag, owned.size)
    prove if is_ready {
      every at, sample in heard {
        identical(sample, @pressure(owned[at].cell, first_step + lag + 1))
      }
    } by {
      unfold @is_complete(recording)
      prove identical(heard, table_row(recording.samples, owned.size, lag))
    }

    for at, sample in heard {
      invariant if is_ready {
        @has_merged(row, @count_before(recording.round.core.start) + at, first_step + lag + 1)
      }

      row[owned[at].seat] = sample
    }
  }

  proof if is_ready { unfold @is_heard(row, first_step + lag + 1) }
}

// Adds a row to `samples` for each step of a round, given every slab's recording of it.
pub fn Setup.merge(self, recordings: [Recording], edit samples: List<F32>) {
  spec first_step = recordings.first()?.round.first_step else 0
  spec depth = recordings.first()?.round.depth else 0
  spec is_ready = @are_complete(recordings, first_step, depth)
  claim samples.size >= (old samples).size and identical(samples[..(old samples).size], old samples)
  claim if recordings.is_empty() { identical(samples, old samples) }
  claim if is_ready { @are_heard(samples[(old samples).size..], first_step, depth) }

  (seats, start, steps) = (@seats.size, samples.size, recordings.first()?.round.depth else 0)
  samples.grow_by(steps * seats, 0.0)
  for lag in 0..steps {
    invariant if is_ready {
      every done in 0..lag {
        @is_heard(table_row(samples[start..], seats, done), first_step + done + 1)
      }
    }

    spec was = samples[start..]
    @merge_step(recordings, lag, edit samples[start..].chunk(lag, seats))
    proof if is_ready {
      prove every done in 0..lag {
        identical(table_row(samples[start..], seats, done), table_row(was, seats, done))
      } by {
        tables.other_row_is_kept(was, samples[start..], seats, lag, done)
      }
    }
  }
}

// Writes the cell that's at `place` in each of a block's `count` rows, from word `first` on.
inline fn put_line(
  edit bytes: [u8],
  first: Int,
  count: Int,
  block: [Vector],
  row_size: Int,
  place: Place,
) {
  spec was = old bytes
  claim every at in 0..bytes.size / 4 {
    bytes.le32(4 * at)
      == if first <= at < first + count {
        lane_bits(block, (at - first) * row_size + place.vector, place.lane)
      } else {
        was.le32(4 * at)
      }
  }

  edit line = bytes[4 * first..4 * (first + count)]
  for x in 0..count {
    line.store_le32(4 * x, block[x * row_size + place.vector][place.lane].bits())
  }
}

// Writes some rows of the final field as little-endian floats, with x changing fastest.
pub fn Setup.copy_field(self, field: [Plane], rows: Span, z: Int, edit bytes: [u8]) {
  spec is_ready = field.size == @layout.region.x.end
    and @is_run(field, 0, @steps)
    and 0 <= rows.start <= rows.end <= @layout.region.y.end
    and @layout.region.z.has(z)
  claim if is_ready { @has_put(bytes, rows, z, field.size, field.size, 0) }

  (start, row_size, length) = (@row_start(z, @steps), @layout.row_size, field.size)
  places = List.filled_by(rows.size(), row => @layout.place(rows.start + row))

  // This goes through 16 planes at a time, so as to write whole cache lines.
  var block = List<Vector>(), first = 0
  while first < length {
    invariant 0 <= first <= length
    invariant if is_ready { @has_put(bytes, rows, z, first, first, 0) }

    count = min(16, length - first)
    block.clear()
    for x in 0..count {
      invariant block.size == x * row_size
      invariant if is_ready {
        every at, vector in block {
          identical(vector, @vector(first + at / row_size, z, at % row_size, @steps))
        }
      }

      proof if is_ready {
        read_row_when_ready(self, field[first + x], first + x, z, @steps)
      }

      block.extend(field[first + x][start..start + row_size])
    }

    for plane in field[first + count..].first_items(16) {
      for at in start..start + row_size { plane.prefetch(at) }
    }

    for row, place in places {
      invariant if is_ready { @has_put(bytes, rows, z, first, first + count, row) }

      spec was = bytes
      put_line(edit bytes, row * length + first, count, block, row_size, place)
      proof if is_ready {
        line_is_put(self, was, bytes, block, rows, z, first, count, row)
      }
    }

    first += count
  }
}

// The planes that go to a slab's two neighbors, or that come from them.
//
// A slab whose core is shrinking has more to send than its halos hold, and one whose core is
// growing has less. `spare` planes make up the difference, so that they needn't be allocated again.
pub data Halos { front: List<Plane> = [], back: List<Plane> = [], spare: List<Plane> = [] }

// One slab's share of a round. From `core` to `next_core`, neither end moves by more than the
// plan's depth. As the round starts, every plane outside `loud` is silent, and the source is inside
// it.
pub data Round { first_step: Int, depth: Int, core: Span, next_core: Span, loud: Span }

// The planes of the core that sound may reach by the end of the round.
pub fn Round.reachable(self) -> Span { @loud.grown(@depth, @core) }

// How many planes of the core go to other slabs after the round.
pub fn Round.planes_given_up(self) -> Int {
  max(@next_core.start - @core.start, 0) + max(@core.end - @next_core.end, 0)
}

// It holds the planes from `first` on. Past each end of the hall is a plane of zeros, for the wall.
pub type Slab { first: Int, planes: List<Plane> }

pub fn Slab.new(setup: Setup, core: Span) -> Slab {
  spec wanted = setup.with_halos(core, setup.plan.depth)
  claim if wanted.start <= wanted.end { result.is_run(setup, wanted.start, wanted.end, 0) }

  held = core.grown(setup.plan.depth, Span { start: -1, end: setup.layout.region.x.end + 1 })
  planes = setup.silent_planes(held.size())
  prove every at, plane in planes { setup.is_plane_after(plane, held.start + at, 0) }

  Slab { first: held.start, planes }
}

pub fn Slab.take_planes(edit self, core: Span) -> List<Plane> {
  claim if core.end <= old @first + (old @planes).size {
    result.size == core.end - core.start
      and every at, plane in result { identical(plane, (old self).plane(core.start + at)) }
  }

  @planes.truncate(core.end - @first)
  @planes.split_off(core.start - @first)
}

// Adds the halos that came from the neighbors, and outside them, room for the planes given up.
fn Slab.receive(edit self, setup: Setup, round: Round, take received: Halos) {
  spec held = setup.with_halos(round.core, setup.plan.depth)
  claim if (old self).is_ready(setup, round, received) {
    setup.are_planes(@planes)
      and @has_room(setup, round)
      and @first <= held.start
      and held.end <= @first + @planes.size
      and every x in held.start..held.end { setup.is_plane_after(@plane(x), x, round.first_step) }
  }

  Halos { front, back, spare } = take received
  var room = spare
  room.append(setup.silent_planes(round.planes_given_up() - room.size))
  room_behind = room.split_off(max(round.next_core.start - round.core.start, 0))

  room.append(front)
  @first -= room.size
  @planes.replace_range(0, 0, room)
  @planes.append(back)
  @planes.append(room_behind)
}

// Gives up all but the core and the walls. The planes nearest to the core hold the copies.
fn Slab.send(edit self, core: Span, for_front: Span, for_back: Span, hall: Span) -> Halos {
  spec was = old self
  spec start = if core.start > hall.start { core.start } else { was.first }
  spec end = if core.end < hall.end { core.end } else { was.first + was.planes.size }
  claim @first == start, @planes.size == end - start
  claim every at, plane in @planes { identical(plane, was.plane(start + at)) }
  claim result.front.size == if core.start > hall.start { for_front.size() } else { 0 }
  claim every at, plane in result.front {
    identical(plane, was.plane(core.start - for_front.size() + at))
  }

  claim result.back.size == if core.end < hall.end { for_back.size() } else { 0 }
  claim every at, plane in result.back { identical(plane, was.plane(core.end + at)) }
  claim every setup: Setup {
    if setup.are_planes(was.planes) { setup.are_planes(result.spare) }
  }

  var sent = Halos {}
  if core.end < hall.end {
    sent.spare = @planes.split_off(core.end + for_back.size() - @first)
    sent.back = @planes.split_off(core.end - @first)
  }

  if core.start > hall.start {
    kept = @planes.split_off(core.start - @first)
    sent.front = @planes.split_off(@planes.size - for_front.size())
    sent.spare.append(replace(edit @planes, kept))
    @first = core.start
  }

  sent
}

// Some vectors of plane `x`, which will be needed soon.
data Upcoming { x: Int, vectors: Span }

// Works out the next sheet's rows, and leaves the pulse to the caller.
inline fn Setup.advance_sheet(
  self,
  front: [Vector],
  edit plane: [Vector],
  back: [Vector],
  x: Int,
  rows: Span,
  step: Int,
  upcoming: [Vector],
) {
  spec is_ready = @can_advance(front, old plane, back, x, rows, step)
  claim if is_ready { @has_stepped(old plane, plane, x, rows, step) }

  (now, start) = (@row_start(rows.start, step), @row_start(rows.start, step + 1))
  (below, end) = (now - @layout.row_size, start + rows.size() * @layout.row_size)
  row_starts = @layout.row_starts_at(x)[rows.start..rows.end]
  (in_front, behind) = (front[now..], back[now..])
  spec was = plane
  proof if is_ready { sheets_are_apart(self, plane, rows, step) }
  plane.edit_split(max(below, start), (low, high) => {
    if now < start {
      band = Band { row_starts, now: low[below..], front: in_front, back: behind, upcoming }
      advance_band(@layout, band, edit high[..end - start])
      proof if is_ready {
        whole_band_is_right(self, band, front, was, back, x, rows, step)
      }
    } else {
      band = Band { row_starts, now: high, front: in_front, back: behind, upcoming }
      advance_band(@layout, band, edit low[start..end])
      proof if is_ready {
        whole_band_is_right(self, band, front, was, back, x, rows, step)
      }
    }
  })
}

// Every slab whose halo holds the source has to sound it.
inline fn Setup.sound(self, edit plane: [Vector], x: Int, rows: Span, step: Int) {
  claim if step >= 0 { @has_sounded(old plane, plane, x, rows, step) }

  if x == @source.x and step < @pulse.size and rows.has(@source.z) {
    place = @layout.place(@source.y)
    at = @row_start(@source.z, step + 1) + place.vector
    proof if step >= 0 {
      offset_finds_vector(self, rows, (step + 1) % 2, @source.z, place.vector)
    }

    plane[at][place.lane] += @pulse[step]
  }
}

// Does one step for some rows of plane `x`.
inline fn Slab.advance_rows(
  edit self,
  setup: Setup,
  x: Int,
  rows: Span,
  step: Int,
  soon: Upcoming,
) {
  claim if (old self).can_advance(setup, x, rows, step) {
    @has_advanced(setup, old self, x, rows, step)
  }

  @planes.edit_item(x - @first, (fronts, plane, backs) => {
    upcoming: [Vector] = if backs.get(soon.x - x - 1) is some(far) {
      far[soon.vectors.start..soon.vectors.end]
    } else {
      []
    }

    (front, back) = (fronts[fronts.size - 1], backs[0])
    spec was = plane
    setup.advance_sheet(front, edit plane, back, x, rows, step, upcoming)
    spec stepped = plane
    setup.sound(edit plane, x, rows, step)
    proof if setup.can_advance(front, was, back, x, rows, step) {
      rows_have_advanced(setup, was, stepped, plane, x, rows, step)
    }
  })
}

// Reads the seats that are in some rows of plane `x`, which have just had a step. `samples` is that
// step's row of the recording.
inline fn Slab.record(
  self,
  setup: Setup,
  core: Span,
  x: Int,
  rows: Span,
  step: Int,
  edit samples: [F32],
) {
  spec is_ready = 0 <= core.start <= x < core.end <= setup.layout.region.x.end
    and step >= 0
    and (old samples).size == setup.owned(core)
    and setup.is_plane(@plane(x))
    and every z in rows.start..rows.end {
      identical(@row(setup, x, z), setup.row_after(x, z, step + 1))
    }

  claim if is_ready { setup.is_recorded(core, x, rows, step, old samples, samples) }

  skipped = setup.microphones_before[x] - setup.microphones_before[core.start]
  for index, microphone in setup.microphones_in(Span { start: x, end: x + 1 }) {
    invariant if is_ready {
      every other, sample in samples {
        cell = setup.microphones[setup.count_before(core.start) + other].cell
        identical(
          sample,
          if skipped <= other < skipped + index and rows.has(cell.z) {
            setup.pressure(cell, step + 1)
          } else {
            (old samples)[other]
          },
        )
      }
    }

    if rows.has(microphone.cell.z) {
      at = setup.row_start(microphone.cell.z, step + 1) + microphone.place.vector
      proof if is_ready {
        read_when_ready(setup, @plane(x), x, microphone.cell.z, microphone.place.vector, step + 1)
      }

      samples[skipped + index] = @planes[x - @first][at][microphone.place.lane]
    }
  }
}

// Copies these rows of both sheets.
inline fn Setup.copy_rows(self, from: [Vector], edit to: [Vector], rows: Span) {
  spec is_ready = @is_plane(old to) and 0 <= rows.start <= rows.end <= @layout.region.z.end
  claim if is_ready {
    @is_plane(to) and every z in 0..@layout.region.z.end {
      identical(@row(to, z), @row(if rows.has(z) { from } else { old to }, z))
    }
  }

  for sheet in 0..2 {
    invariant if is_ready { @has_copied_sheets(from, old to, to, rows, sheet) }

    spec was = to
    (start, end) = (@row_start(rows.start, sheet), @row_start(rows.end, sheet))
    to[start..end].copy_from(from[start..end])
    proof if is_ready { sheet_is_copied(self, from, old to, was, to, rows, sheet) }
  }
}

// Copies some rows from each of these planes to the one that's `shift` further back.
fn Slab.copy_rows(edit self, setup: Setup, planes: Span, rows: Span, shift: Int) {
  spec is_ready = setup.are_planes(old @planes)
    and 0 <= rows.start <= rows.end <= setup.layout.region.z.end
    and shift.abs() >= planes.end - planes.start
  claim if is_ready {
    @has_copied(setup, old self, planes.start, planes.end, rows, shift)
  }

  for x in planes.start..planes.end {
    invariant if is_ready { @has_copied(setup, old self, planes.start, x, rows, shift) }

    @planes.edit_two(
      x - @first,
      x + shift - @first,
      (from, to) => setup.copy_rows(from, edit to, rows),
    )
  }
}

// The rows of a strip, in the step that's `lag` after a round's first.
fn leaning(strip: Span, lag: Int, height: Int) -> Span {
  Span { start: (strip.start - lag).clamp(0, height), end: (strip.end - lag).clamp(0, height) }
}

// One step of a round, within one strip. `to_fetch` is its share of bringing in each new plane.
data Stage { lag: Int, planes: Span, rows: Span, to_fetch: Span }

fn Setup.stages(self, round: Round, strip: Span) -> List<Stage> {
  spec first_lag = max(strip.start - @layout.region.z.end + 1, 0)
  claim result.size == max(min(strip.end, round.depth) - first_lag, 0)
  claim every at, stage in result { stage.lag == first_lag + at }
  claim if strip.start < strip.end {
    every stage in result { @is_stage(round, strip, stage) }
  }

  (region, height) = (@layout.region, @layout.region.z.end)
  lowest = max(strip.start - round.depth, 0)
  used = (min(strip.end + 1, height) - lowest) * @layout.row_size
  share = used.ceil_div(max(round.depth / 2, 1))

  var stages = List<Stage>()
  for lag in max(strip.start - height + 1, 0)..min(strip.end, round.depth) {
    valid = valid_region(Region { ..region, x: round.core }, round.depth - 1 - lag, region)

    // Even lags fetch the strip's part of one sheet, and odd lags that of the other.
    (sheet, done) = (@row_start(lowest, lag), lag / 2 * share)
    stages.push(Stage {
      lag,
      // Sound moves by at most a plane in a step, and silence with silence around it stays silent.
      planes: round.loud.grown(lag + 1, valid.x),
      rows: leaning(strip, lag, height),
      to_fetch: Span { start: sheet + min(done, used), end: sheet + min(done + share, used) },
    })
  }

  stages
}

// Does a stage's step in the plane that's its lag behind `lead`, if it has work there.
inline fn Slab.take_stage(
  edit self,
  setup: Setup,
  round: Round,
  strip: ProofOnly<Span>,
  stage: Stage,
  lead: Int,
  seats: Int,
  edit samples: [F32],
) {
  spec from = wavefront(strip, lead, stage.lag)
  spec to = wavefront(strip, lead, stage.lag + 1)
  spec is_ready = setup.allows(round)
    and setup.is_stage(round, strip, stage)
    and (old self).is_at(setup, round, from)
    and setup.has_samples(round, from, old samples)
    and seats == setup.owned(round.core)
  claim if is_ready {
    @is_at(setup, round, to) and @has_kept(setup, old self, lead - stage.lag, stage.rows.start)
  }

  claim if is_ready { setup.has_samples(round, to, samples) }

  (x, rows, step) = (lead - stage.lag, stage.rows, round.first_step + stage.lag)
  if not stage.planes.has(x) {
    proof if is_ready { skipped_stage_is_idle(setup, round, strip, stage, lead) }

    return
  }

  proof if is_ready { stage_is_ready(setup, self, round, strip, stage, lead) }
  @advance_rows(setup, x, rows, step, Upcoming { x: lead + 2, vectors: stage.to_fetch })
  proof if is_ready {
    stage_is_done(setup, old self, self, round, strip, stage, lead)
  }

  // Only a seat's owner records it.
  if round.core.has(x) {
    @record(setup, round.core, x, rows, step, edit samples.chunk(stage.lag, seats))
  }

  proof if is_ready {
    stage_is_recorded(setup, round, strip, stage, lead, old samples, samples)
  }
}

// Moves a strip's wavefront on. At each of the `leads`, the round's first step is done in that
// plane, and each later step is one plane and one row behind the one before it. So whatever a step
// reads is ready, what it overwrites isn't needed, and only `depth + 2` planes have to be in cache.
fn Slab.advance_strip(
  edit self,
  setup: Setup,
  round: Round,
  strip: Span,
  leads: Span,
  edit samples: [F32],
) {
  spec is_ready = setup.allows(round)
    and 0 <= strip.start < strip.end
    and strip.start < setup.layout.region.z.end + round.depth - 1
    and leads.start <= leads.end
    and (old self).is_at(setup, round, wavefront(strip, leads.start, 0))
    and setup.has_samples(round, wavefront(strip, leads.start, 0), old samples)
  claim if is_ready {
    @is_at(setup, round, wavefront(strip, leads.end, 0))
      and setup.has_samples(round, wavefront(strip, leads.end, 0), samples)
  }

  claim if is_ready {
    @has_kept(setup, old self, leads.start - round.depth + 1, strip.start - round.depth + 1)
  }

  (region, seats) = (setup.layout.region, setup.microphones_in(round.core).size)
  reached = round.loud.grown(round.depth, region.x)
  stages = setup.stages(round, strip)
  first = min(max(leads.start, reached.start), leads.end)
  end = max(min(leads.end, reached.end + round.depth), first)
  spec first_lag = max(strip.start - region.z.end + 1, 0)
  proof if is_ready {
    moves_on(
      setup,
      self,
      samples,
      round,
      wavefront(strip, leads.start, 0),
      wavefront(strip, first, 0),
    )
  }

  for lead in first..end {
    invariant if is_ready {
      @is_at(setup, round, wavefront(strip, lead, 0))
        and setup.has_samples(round, wavefront(strip, lead, 0), samples)
    }

    proof if is_ready { empty_lags_are_idle(setup, round, strip, lead) }

    for at, stage in stages {
      invariant if is_ready {
        @is_at(setup, round, wavefront(strip, lead, first_lag + at))
          and setup.has_samples(round, wavefront(strip, lead, first_lag + at), samples)
      }

      invariant if is_ready {
        @has_kept(setup, old self, leads.start - round.depth + 1, strip.start - round.depth + 1)
      }

      @take_stage(setup, round, proof_only(strip), stage, lead, seats, edit samples)
    }
  }

  proof if is_ready { silent_leads_are_idle(setup, round, strip, end, leads.end) }
}

// Takes one strip of rows through a round. `for_front` and `for_back` are the planes that the
// neighbors need. They're copied as soon as they're finished, while they're still in cache.
inline fn Slab.finish_strip(
  edit self,
  setup: Setup,
  round: Round,
  strip: Span,
  for_front: Span,
  for_back: Span,
  edit samples: [F32],
) {
  spec is_ready = setup.allows(round)
    and setup.are_outer(round, for_front, for_back)
    and 0 <= strip.start < setup.layout.region.z.end + round.depth - 1
    and strip.end == strip.start + setup.plan.strip
    and (old self).has_done_strips(setup, round, for_front, for_back, strip.start)
    and setup.has_samples(round, round.strip_start(strip.start, setup.plan.strip), old samples)
  claim if is_ready {
    @has_done_strips(setup, round, for_front, for_back, strip.end)
  }

  claim if is_ready {
    setup.has_samples(round, round.strip_start(strip.end, setup.plan.strip), samples)
  }

  (core, last_lag) = (round.core, round.depth - 1)
  finished = leaning(strip, last_lag, setup.layout.region.z.end)
  (pause, end) = (for_front.end + last_lag, core.end + last_lag)
  spec steps = round.first_step + round.depth

  @advance_strip(
    setup,
    round,
    strip,
    Span { start: core.start - last_lag, end: pause },
    edit samples,
  )
  spec paused = self
  prove if is_ready { setup.are_planes(@planes) }

  @copy_rows(setup, for_front, finished, -for_front.size())
  proof if is_ready {
    copies_are_made(
      setup,
      paused,
      self,
      round,
      wavefront(strip, pause, 0),
      for_front,
      finished,
      -for_front.size(),
      strip.start - last_lag,
    )
  }

  @advance_strip(setup, round, strip, Span { start: pause, end }, edit samples)
  spec ended = self
  prove if is_ready { setup.are_planes(@planes) }

  @copy_rows(setup, for_back, finished, for_back.size())
  proof if is_ready {
    prove ended.has_copies(setup, for_front, -for_front.size(), finished.end, steps)
    copies_are_made(
      setup,
      ended,
      self,
      round,
      wavefront(strip, end, 0),
      for_back,
      finished,
      for_back.size(),
      strip.start - last_lag,
    )
  }
}

// Takes the slab through a round, a strip of rows at a time from the floor up. It's given the halos
// that its neighbors sent after the last round, and returns those for them to use in the next.
pub fn Slab.advance(
  edit self,
  setup: Setup,
  round: Round,
  take received: Halos,
) -> (Recording, Halos) {
  spec is_ready = (old self).is_ready(setup, round, old received)
  spec kept = setup.kept(round.core)
  spec steps = round.first_step + round.depth
  claim if is_ready {
    @is_run(setup, kept.start, kept.end, steps) and setup.are_sent(round, result.1)
  }

  claim if is_ready { result.0.round == round and setup.is_complete(result.0) }

  @receive(setup, round, received)

  // A neighbor that takes over some of the core needs those planes as well as its halo.
  (region, core, reach) = (setup.layout.region, round.core, setup.plan.depth)
  for_front = Span { ..core, end: if core.start > 0 { round.next_core.start + reach } else { 0 } }
  for_back = Span {
    ..core,
    start: if core.end < region.x.end { round.next_core.end - reach } else { core.end },
  }

  var samples = List.filled(round.depth * setup.microphones_in(core).size, F32(0)), bottom = 0
  proof if is_ready {
    round_begins(setup, self, round)
    samples_begin(setup, round, samples)
  }

  while bottom < region.z.end + round.depth - 1 {
    invariant if is_ready { @has_done_strips(setup, round, for_front, for_back, bottom) }
    invariant if is_ready {
      setup.has_samples(round, round.strip_start(bottom, setup.plan.strip), samples)
    }

    strip = Span { start: bottom, end: bottom + setup.plan.strip }
    @finish_strip(setup, round, strip, for_front, for_back, edit samples)
    bottom = strip.end
  }

  proof if is_ready {
    round_ends(setup, self, round, round.strip_start(bottom, setup.plan.strip))
    prove every x in core.start - for_front.size()..core.start {
      setup.is_plane_after(@plane(x), x + for_front.size(), steps)
    }

    prove every x in core.end..core.end + for_back.size() {
      setup.is_plane_after(@plane(x), x - for_back.size(), steps)
    }
  }

  recording = Recording { round, samples }
  proof if is_ready {
    samples_end(setup, recording, round.strip_start(bottom, setup.plan.strip))
  }

  (recording, @send(core, for_front, for_back, region.x))
}

fn Slab.is_silent(self, x: Int) -> Bool { @planes[x - @first].all(vector => vector == silent) }

// After a round, widens its `loud` to take in the core's planes that are no longer silent. That's
// fewer than it could have reached, since the faint edge of a wave is stored as 0.
pub fn Slab.find_loud(self, setup: ProofOnly<Setup>, round: Round) -> Span {
  spec steps = round.first_step + round.depth
  spec is_ready = @holds(setup, round.core, steps)
    and setup.is_all_in(round.loud, round.first_step)
    and round.first_step >= 0
    and round.depth >= 0
  claim result.start <= round.loud.start, round.loud.end <= result.end

  // Every plane that's left out really is silent.
  claim if is_ready {
    every x in round.core.start..round.core.end { result.has(x) or setup.is_silent(x, steps) }
  }

  (reachable, loud) = (round.reachable(), round.loud)
  var start = loud.start, end = loud.end
  for x in reachable.start..min(reachable.end, loud.start) {
    if not @is_silent(x) {
      start = x
      break
    }
  }

  for x in reverse max(reachable.start, loud.end)..reachable.end {
    if not @is_silent(x) {
      end = x + 1
      break
    }
  }

  proof if is_ready {
    prove every x in round.core.start..round.core.end {
      start <= x < end or setup.is_silent(x, steps)
    } by {
      if reachable.has(x) {
        found_silent(setup, @plane(x), x, steps)
      } else {
        plane_stays_silent(setup, loud, round.first_step, x, round.depth)
      }
    }
  }

  Span { start, end }
}
