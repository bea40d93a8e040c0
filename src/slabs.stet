// The fastest solver. Its tiles are *slabs*, which have the hall's full width and height.
//
// Each slab keeps its own part of one list from round to round, with a private halo of `depth`
// planes toward each neighbor. A round copies the halos, and then a thread advances each slab in
// place. So there's only one copy of the field, and only the halos are ever moved.
import parallel
import ./folded { FoldedGrid, Offset, Vector, silent }
import ./hall { Hall }
import ./planning { SlabPlan }
import ./simulation
import ./solver { Solver }
import ./space { Cell, Region, Span }
import ./stencil { advance_band }
import ./tiling { valid_region }

// `seat` is a position in the hall's list of seats.
type Microphone { seat: Int, cell: Cell, vector: Int, lane: Int }

// All that stays the same through a run.
type Setup {
  layout: FoldedGrid,
  plan: SlabPlan,
  steps: Size,
  source: Cell,
  pulse: List<F32>,
  microphones: List<Microphone>,  // These are in order of x.
  microphones_before: List<Int>,  // For each x, and for the hall's length.
  sheet_size: Offset,
}

// A plane is stored as two *sheets*, one for even steps and one for odd. A sheet starts with a row
// of zeros, which stands for its floor and for the ceiling of the sheet before it.
pub fn sheet_size(region: Region) -> Offset { (region.z.size() + 1) * folded.row_size(region) }

// How many vectors the field takes. There's a plane of zeros for the wall at each end.
pub fn field_size(region: Region, plan: SlabPlan) -> Int {
  2 * sheet_size(region) * (region.x.size() + 2 + 2 * plan.depth * (plan.slabs - 1))
}

// Where a slab has plane `x` in the field.
fn Setup.plane_start(self, slab: Int, x: Int) -> Int {
  2 * @sheet_size * (x + 1 + 2 * @plan.depth * slab)
}

// Where a row is in its plane, after `steps` steps.
fn Setup.row_in_plane(self, z: Int, steps: Int) -> Int {
  (steps & 1) * @sheet_size + (z + 1) * @layout.row_size
}

pub type Slabs {
  setup: Setup,
  field: List<Vector>,
  cuts: List<Int>,  // Slab `k` owns the planes from `cuts[k]` up to `cuts[k + 1]`.
  steps_done: Size = 0,
}

pub fn Slabs.new(room: Hall, steps: Size, plan: SlabPlan) -> Slabs {
  require plan.slabs == 1 or room.region.x.size() >= 2 * plan.depth * plan.slabs

  (layout, source, length) = (FoldedGrid(room), room.source, room.region.x.size())
  var microphones = List.filled_by(room.seats.size, seat => {
    cell = room.seats[seat].cell
    place = layout.place(cell.y)
    Microphone { seat, cell, vector: place.vector, lane: place.lane }
  })

  microphones.sort_by_int(microphone => microphone.cell.x)
  setup = Setup {
    plan,
    steps,
    source,
    pulse: simulation.pulse(room, layout.gain(source.x, source.y, source.z), steps),
    microphones_before: List.filled_by(
      length + 1,
      x => microphones.partition_point(found => found.cell.x < x),
    ),
    microphones,
    sheet_size: sheet_size(room.region),
    layout,
  }

  Slabs {
    setup,
    field: List.filled(field_size(room.region, plan), silent),
    cuts: List.filled_by(plan.slabs + 1, k => k * length / plan.slabs),
  }
}

// One slab's share of a round. `offset` is where its part of the field starts.
type Job { slab: Int, core: Region, offset: Int, first_step: Int, depth: Int }

// Does one step for some rows of plane `x`. `part` is the slab's part of the field.
inline fn Job.advance_rows(self, setup: Setup, edit part: [Vector], x: Int, rows: Span, step: Int) {
  (layout, sheet) = (setup.layout, setup.sheet_size)
  start = setup.plane_start(@slab, x) - @offset + setup.row_in_plane(rows.start, step + 1)
  end = start + rows.size() * layout.row_size
  row_starts = layout.row_starts_at(x)[rows.start..rows.end]

  // The latest pressures are in every other sheet, from one or from three before this one.
  if step & 1 == 0 {
    advance_band(
      layout,
      row_starts,
      edit part[start..end],
      part[..start][start - sheet - layout.row_size..],
      part[..start][start - 3 * sheet..],
      part[end..][start + sheet - end..],
    )
  } else {
    advance_band(
      layout,
      row_starts,
      edit part[start..end],
      part[end..][start + sheet - layout.row_size - end..],
      part[..start][start - sheet..],
      part[end..][start + 3 * sheet - end..],
    )
  }
}

// Takes a slab through a round, and returns a row for each step with its own seats' samples.
//
// The slab passes through the cache in strips of a few rows, from the floor up, and a strip goes
// from front to back. Each step is one plane and one row behind the step before it. So whatever a
// step reads is ready, what it overwrites isn't needed, and only `depth + 2` planes of one strip
// have to be in cache.
fn Job.run(self, setup: Setup, edit part: [Vector]) -> List<F32> {
  (region, depth, source) = (setup.layout.region, @depth, setup.source)
  first_seat = setup.microphones_before[@core.x.start]
  seats = setup.microphones_before[@core.x.end] - first_seat
  var samples = List.filled(depth * seats, F32(0))

  valid = List.filled_by(depth, lag => valid_region(@core, depth - 1 - lag, region).x)
  for bottom in 0..region.z.end + depth - 1 by setup.plan.strip {
    top = bottom + setup.plan.strip
    lags = Span { start: max(bottom - region.z.end + 1, 0), end: min(top, depth) }
    for lead in valid[0].start..@core.x.end + depth - 1 {
      for lag in max(lags.start, lead - region.x.end + 1)..min(lags.end, lead + 1) {
        (x, step) = (lead - lag, @first_step + lag)
        if not valid[lag].has(x) { continue }
        rows = Span { start: max(bottom - lag, 0), end: min(top - lag, region.z.end) }
        @advance_rows(setup, edit part, x, rows, step)

        // Every slab whose halo holds the source has to sound it, but only a seat's owner records.
        plane = setup.plane_start(@slab, x) - @offset
        if x == source.x and step < setup.pulse.size and rows.has(source.z) {
          place = setup.layout.place(source.y)
          at = plane + setup.row_in_plane(source.z, step + 1) + place.vector
          part[at][place.lane] += setup.pulse[step]
        }

        if not @core.x.has(x) { continue }
        for index in setup.microphones_before[x]..setup.microphones_before[x + 1] {
          microphone = setup.microphones[index]
          if rows.has(microphone.cell.z) {
            at = plane + setup.row_in_plane(microphone.cell.z, step + 1) + microphone.vector
            samples[lag * seats + index - first_seat] = part[at][microphone.lane]
          }
        }
      }
    }
  }

  samples
}

// Gives each slab a copy of the planes that are within `depth` of it.
fn Slabs.copy_halos(edit self) {
  (setup, cuts, depth) = (@setup, @cuts, @setup.plan.depth)
  bounds = List.filled_by(setup.plan.slabs, k => {
    if k == 0 { 0 } else { setup.plane_start(k, cuts[k] + depth) }
  })

  parallel.parts(edit @field, bounds, (slab, edit part) => {
    (cut, size) = (cuts[slab + 1], 2 * setup.sheet_size * depth)
    in_front = setup.plane_start(slab, cut) - bounds[slab]
    behind = setup.plane_start(slab + 1, cut) - bounds[slab]
    part.copy_items(behind, in_front, size)
    part.copy_items(in_front - size, behind - size, size)
  })
}

pub Slabs is Solver {
  fn advance(edit self, edit samples: List<F32>) {
    @copy_halos()

    (setup, cuts, first_step) = (@setup, @cuts, @steps_done)
    (plan, depth) = (setup.plan, min(setup.plan.depth, setup.steps - first_step))
    var bounds = List.filled_by(plan.slabs, k => {
      if k == 0 { 0 } else { setup.plane_start(k, cuts[k] - plan.depth) }
    })

    bounds.push(@field.size)
    recorded = parallel.map_parts(edit @field, bounds, (slab, edit part) => {
      core = Region { ..setup.layout.region, x: Span { start: cuts[slab], end: cuts[slab + 1] } }
      Job { slab, core, offset: bounds[slab], first_step, depth }.run(setup, edit part)
    })

    (seats, start) = (setup.microphones.size, samples.size)
    samples.grow_by(depth * seats, 0.0)
    for slab, rows in recorded {
      owned = setup.microphones[
        setup.microphones_before[cuts[slab]]..setup.microphones_before[cuts[slab + 1]]
      ]
      for step in 0..depth {
        edit row = samples[start..].chunk(step, seats)
        for index, pressure in rows.chunk(step, owned.size) { row[owned[index].seat] = pressure }
      }
    }

    @steps_done += depth
  }

  fn copy_field(self, rows: Span, z: Int, edit bytes: [u8]) {
    (layout, length) = (@setup.layout, @setup.layout.region.x.size())
    places = List.filled_by(rows.size(), row => layout.place(rows.start + row))
    for slab in 0..@setup.plan.slabs {
      for x in @cuts[slab]..@cuts[slab + 1] {
        vectors = @field[@setup.plane_start(slab, x) + @setup.row_in_plane(z, @steps_done)..]
        for row, place in places {
          bytes.store_le32(4 * (row * length + x), vectors[place.vector][place.lane].bits())
        }
      }
    }
  }
}
