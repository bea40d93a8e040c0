// A *slab* is a tile that has the hall's full width and height.
//
// It keeps its planes from round to round, and advances them in place, so there's only one copy of
// the field. Toward each neighbor it has a private halo of `depth` planes. Those are used up by the
// end of a round, so it refills them with copies of its own outer planes, and sends them to the
// neighbor to be that slab's next halo.
part slab_rows, slab_strips, slab_results
part proofs/slab_model, proofs/slab_silence, proofs/slab_wavefront
part proofs/slab_round, proofs/slab_samples, proofs/slab_answer

import ./folded { FoldedGrid, Place, Vector, silent }
import ./grid { Grid, lanes }
import ./hall { Block, Hall }
import ./planning { SlabPlan }
import ./simulation { Problem }
import ./space { Cell, Region, Span }
import ./stencil { Around, Band, advance_band, vector_ahead }
import ./tables { is_only_change, table_row }
import ./tiling { valid_region }
import ./wave

// The pressures at one x, as a *sheet* of rows for even steps and then one for odd steps. Before,
// between and after them is a row of zeros, for the floor and the ceiling.
pub type Plane = List<Vector>

pub fn plane_size(region: Region) -> Int { (2 * region.z.size() + 3) * folded.row_size(region) }

// `seat` is a position in the hall's list of seats.
type Microphone { seat: Int, cell: Cell, place: Place }

// All that stays the same through a run.
pub type Setup {
  pub readonly layout: FoldedGrid,
  pub readonly plan: SlabPlan,
  pub readonly steps: Size,
  pub readonly source: Cell,
  pub readonly seats: List<Cell>,
  pulse: List<F32>,
  microphones: List<Microphone>,  // These are in order of x.
  microphones_before: List<Int>,  // For each x, and for the hall's length.
}
  claim @layout.region.has(@source), @plan.fits(@layout.region)
  // Each seat has a microphone, and each microphone is at its seat.
  claim every seat in 0..@seats.size {
    any microphone in @microphones { microphone.seat == seat }
  }
  claim every microphone in @microphones {
    @seats.get(microphone.seat) == microphone.cell
      and @layout.region.has(microphone.cell)
      and microphone.place.vector == microphone.cell.y % @layout.row_size
      and microphone.place.lane == microphone.cell.y / @layout.row_size
  }
  claim @microphones_before.size == @layout.region.x.end + 1
  claim every x, count in @microphones_before {
    0 <= count <= @microphones.size
      and every index, microphone in @microphones { (index < count) == (microphone.cell.x < x) }
  }

pub fn Setup.new(room: Hall, steps: Size, plan: SlabPlan) -> Setup {
  proved require plan.fits(room.region)
  require plan.slabs == 1 or room.region.x.size() >= 2 * plan.depth * plan.slabs
  claim result.plan == plan, result.steps == steps
  claim if Problem(room, steps) returns problem { result.matches(problem) }

  (layout, source) = (FoldedGrid(room), room.source)
  var microphones = List.filled_by(room.seats.size, seat => {
    cell = room.seats[seat].cell
    Microphone { seat, cell, place: layout.place(cell.y) }
  })

  microphones.sort_by_int(microphone => microphone.cell.x)
  microphones_before = List.filled_by(room.region.x.end + 1, x => {
    microphones.partition_point(microphone => microphone.cell.x < x)
  })

  pulse = simulation.pulse(room, layout.gain(source.x, source.y, source.z), steps)
  seats = room.seats.map(seat => seat.cell)
  setup = Setup { layout, plan, steps, source, seats, pulse, microphones, microphones_before }
  proof if Problem(room, steps) returns problem {
    source_has_its_gain(setup.layout, problem.grid, grid.solids_in(room), source)
    grids_agree(setup, problem.grid, grid.solids_in(room))
    prove setup.seats == problem.seats
    prove identical(setup.pulse, problem.pulse)
  }

  setup
}

// Where a row is in its plane, after `steps` steps.
fn Setup.row_start(self, z: Int, steps: Int) -> Int {
  claim if steps >= 0 { result == @offset(z, steps % 2) }

  ((steps & 1) * (@layout.region.z.end + 1) + z + 1) * @layout.row_size
}

fn Setup.silent_planes(self, count: Int) -> List<Plane> {
  claim result.size == max(count, 0)
  claim every plane in result {
    is_zeros(plane) and plane.size == @offset(@layout.region.z.end + 1, 1)
  }

  claim @are_planes(result)

  List.filled_by(count, _ => List.filled(plane_size(@layout.region), silent))
}

fn Setup.microphones_in(self, planes: Span) -> [Microphone] {
  @microphones[@microphones_before[planes.start]..@microphones_before[planes.end]]
}

// What one slab's seats heard in a round, in a row for each step.
pub type Recording { pub readonly round: Round, samples: List<F32> }

// The planes that go to a slab's two neighbors, or that come from them.
//
// A slab whose core is shrinking has more to send than its halos hold, and one whose core is
// growing has less. `spare` planes make up the difference, so that they needn't be allocated again.
pub data Halos { front: List<Plane> = [], back: List<Plane> = [], spare: List<Plane> = [] }

// One slab's share of a round. From `core` to `next_core`, neither end moves by more than the
// plan's depth. As the round starts, every plane outside `loud` is silent, and the source is inside
// it.
pub data Round { first_step: Int, depth: Int, core: Span, next_core: Span, loud: Span }

// The planes of the core that sound may reach by the end of the round.
pub fn Round.reachable(self) -> Span { @loud.grown(@depth, @core) }

// How many planes of the core go to other slabs after the round.
pub fn Round.planes_given_up(self) -> Int {
  max(@next_core.start - @core.start, 0) + max(@core.end - @next_core.end, 0)
}

// It holds the planes from `first` on. Past each end of the hall is a plane of zeros, for the wall.
pub type Slab { first: Int, planes: List<Plane> }

pub fn Slab.new(setup: Setup, core: Span) -> Slab {
  spec wanted = setup.with_halos(core, setup.plan.depth)
  claim if wanted.start <= wanted.end { result.is_run(setup, wanted.start, wanted.end, 0) }

  held = core.grown(setup.plan.depth, Span { start: -1, end: setup.layout.region.x.end + 1 })
  planes = setup.silent_planes(held.size())
  prove every at, plane in planes { setup.is_plane_after(plane, held.start + at, 0) }

  Slab { first: held.start, planes }
}

pub fn Slab.take_planes(edit self, core: Span) -> List<Plane> {
  claim if core.end <= old @first + (old @planes).size {
    result.size == core.end - core.start
      and every at, plane in result { identical(plane, (old self).plane(core.start + at)) }
  }

  @planes.truncate(core.end - @first)
  @planes.split_off(core.start - @first)
}

// Adds the halos that came from the neighbors, and outside them, room for the planes given up.
fn Slab.receive(edit self, setup: Setup, round: Round, take received: Halos) {
  spec held = setup.with_halos(round.core, setup.plan.depth)
  claim if (old self).is_ready(setup, round, received) {
    setup.are_planes(@planes)
      and @has_room(setup, round)
      and @first <= held.start
      and held.end <= @first + @planes.size
      and every x in held.start..held.end { setup.is_plane_after(@plane(x), x, round.first_step) }
  }

  Halos { front, back, spare } = take received
  var room = spare
  room.append(setup.silent_planes(round.planes_given_up() - room.size))
  room_behind = room.split_off(max(round.next_core.start - round.core.start, 0))

  room.append(front)
  @first -= room.size
  @planes.replace_range(0, 0, room)
  @planes.append(back)
  @planes.append(room_behind)
}

// Gives up all but the core and the walls. The planes nearest to the core hold the copies.
fn Slab.send(edit self, core: Span, for_front: Span, for_back: Span, hall: Span) -> Halos {
  spec was = old self
  spec start = if core.start > hall.start { core.start } else { was.first }
  spec end = if core.end < hall.end { core.end } else { was.first + was.planes.size }
  claim @first == start, @planes.size == end - start
  claim every at, plane in @planes { identical(plane, was.plane(start + at)) }
  claim result.front.size == if core.start > hall.start { for_front.size() } else { 0 }
  claim every at, plane in result.front {
    identical(plane, was.plane(core.start - for_front.size() + at))
  }

  claim result.back.size == if core.end < hall.end { for_back.size() } else { 0 }
  claim every at, plane in result.back { identical(plane, was.plane(core.end + at)) }
  claim every setup: Setup {
    if setup.are_planes(was.planes) { setup.are_planes(result.spare) }
  }

  var sent = Halos {}
  if core.end < hall.end {
    sent.spare = @planes.split_off(core.end + for_back.size() - @first)
    sent.back = @planes.split_off(core.end - @first)
  }

  if core.start > hall.start {
    kept = @planes.split_off(core.start - @first)
    sent.front = @planes.split_off(@planes.size - for_front.size())
    sent.spare.append(replace(edit @planes, kept))
    @first = core.start
  }

  sent
}

// Takes the slab through a round, a strip of rows at a time from the floor up. It's given the halos
// that its neighbors sent after the last round, and returns those for them to use in the next.
pub fn Slab.advance(
  edit self,
  setup: Setup,
  round: Round,
  take received: Halos,
) -> (Recording, Halos) {
  spec is_ready = (old self).is_ready(setup, round, old received)
  spec kept = setup.kept(round.core)
  spec steps = round.first_step + round.depth
  claim if is_ready {
    @is_run(setup, kept.start, kept.end, steps) and setup.are_sent(round, result.1)
  }

  claim if is_ready { result.0.round == round and setup.is_complete(result.0) }

  @receive(setup, round, received)

  // A neighbor that takes over some of the core needs those planes as well as its halo.
  (region, core, reach) = (setup.layout.region, round.core, setup.plan.depth)
  for_front = Span { ..core, end: if core.start > 0 { round.next_core.start + reach } else { 0 } }
  for_back = Span {
    ..core,
    start: if core.end < region.x.end { round.next_core.end - reach } else { core.end },
  }

  var samples = List.filled(round.depth * setup.microphones_in(core).size, F32(0)), bottom = 0
  proof if is_ready {
    round_begins(setup, self, round)
    samples_begin(setup, round, samples)
  }

  while bottom < region.z.end + round.depth - 1 {
    invariant if is_ready { @has_done_strips(setup, round, for_front, for_back, bottom) }
    invariant if is_ready {
      setup.has_samples(round, round.strip_start(bottom, setup.plan.strip), samples)
    }

    strip = Span { start: bottom, end: bottom + setup.plan.strip }
    @finish_strip(setup, round, strip, for_front, for_back, edit samples)
    bottom = strip.end
  }

  proof if is_ready {
    round_ends(setup, self, round, round.strip_start(bottom, setup.plan.strip))
    prove every x in core.start - for_front.size()..core.start {
      setup.is_plane_after(@plane(x), x + for_front.size(), steps)
    }

    prove every x in core.end..core.end + for_back.size() {
      setup.is_plane_after(@plane(x), x - for_back.size(), steps)
    }
  }

  recording = Recording { round, samples }
  proof if is_ready {
    samples_end(setup, recording, round.strip_start(bottom, setup.plan.strip))
  }

  (recording, @send(core, for_front, for_back, region.x))
}

fn Slab.is_silent(self, x: Int) -> Bool { @planes[x - @first].all(vector => vector == silent) }

// After a round, widens its `loud` to take in the core's planes that are no longer silent. That's
// fewer than it could have reached, since the faint edge of a wave is stored as 0.
pub fn Slab.find_loud(self, setup: ProofOnly<Setup>, round: Round) -> Span {
  spec steps = round.first_step + round.depth
  spec is_ready = @holds(setup, round.core, steps)
    and setup.is_all_in(round.loud, round.first_step)
    and round.first_step >= 0
    and round.depth >= 0
  claim result.start <= round.loud.start, round.loud.end <= result.end

  // Every plane that's left out really is silent.
  claim if is_ready {
    every x in round.core.start..round.core.end { result.has(x) or setup.is_silent(x, steps) }
  }

  (reachable, loud) = (round.reachable(), round.loud)
  var start = loud.start, end = loud.end
  for x in reachable.start..min(reachable.end, loud.start) {
    if not @is_silent(x) {
      start = x
      break
    }
  }

  for x in reverse max(reachable.start, loud.end)..reachable.end {
    if not @is_silent(x) {
      end = x + 1
      break
    }
  }

  proof if is_ready {
    prove every x in round.core.start..round.core.end {
      start <= x < end or setup.is_silent(x, steps)
    } by {
      if reachable.has(x) {
        found_silent(setup, @plane(x), x, steps)
      } else {
        plane_stays_silent(setup, loud, round.first_step, x, round.depth)
      }
    }
  }

  Span { start, end }
}
