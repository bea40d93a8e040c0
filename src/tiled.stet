// The fast solver. In each *round*, threads take tiles and advance them by several steps.
//
// A round reads one copy of the field and writes another, and a tile writes only its own core and
// its own seats' recordings. So tiles can run in any order, and on any thread.
part proofs/tiled_plane

import parallel
import ./planning { Plan }
import ./simulation { Problem, Solution }
import ./space { Cell, Region, Span }
import ./tiling { Tiling, valid_region }
import ./wave
import ./window { Layout, Stack, advance_plane }

// The pressures in one tile's core, at the latest step and at the one before it.
type Patch { core: Region, now: List<F32>, before: List<F32> }

fn Patch.silent(core: Region) -> Patch {
  Patch {
    core,
    now: List.filled(core.volume(), F32(0)),
    before: List.filled(core.volume(), F32(0)),
  }
}

// `seat` is a position in the problem's list of seats.
type Microphone { seat: Int, cell: Cell, samples: List<F32> }

type Round { first_step: Int, depth: Int }

// One tile's share of a round. `loaded` is its core and its whole halo.
type Job { problem: read Problem, round: Round, core: Region, loaded: Region, layout: Layout }

// The two moments that a tile is working on. Step `s` of a round, counting from 1, overwrites
// `moments[s % 2]`, so the round starts with the latest pressures in `moments[0]`.
type Window { layout: Layout, moments: [List<F32>; 2] }

// Makes the window all zeros, in a new layout. It keeps its memory, since getting fresh pages for
// each tile takes longer than the tile's arithmetic.
fn Window.reset(edit self, layout: Layout) {
  @layout = layout
  for edit moment in @moments {
    moment.clear()
    moment.grow_to(layout.size(), 0.0)
  }
}

// Copies plane `z` of the core and its halo from the patches that own it.
fn Job.load_plane(
  self,
  tiles: Tiling,
  patches: [Patch],
  z: Int,
  edit now: [F32],
  edit before: [F32],
) {
  spec steps = @round.first_step
  spec is_ready = @is_sound()
    and are_after(@problem, tiles, patches, steps)
    and @loaded.z.has(z)
    and is_bordered(@layout, old now)
    and is_bordered(@layout, old before)
  claim if is_ready {
    @holds(now, @round.depth, z, steps) and @holds(before, @round.depth, z, steps - 1)
  }

  columns = tiles.x.touching(@loaded.x)
  rows = tiles.y.touching(@loaded.y)
  for row in rows.start..rows.end {
    invariant if is_ready {
      @is_loading(now, z, steps, row * tiles.y.side, 0, 0)
        and @is_loading(before, z, steps - 1, row * tiles.y.side, 0, 0)
    }

    spec bottom = row * tiles.y.side
    spec top = min(bottom + tiles.y.side, tiles.y.length)
    for column in columns.start..columns.end {
      invariant if is_ready {
        @is_loading(now, z, steps, bottom, top, column * tiles.x.side)
          and @is_loading(before, z, steps - 1, bottom, top, column * tiles.x.side)
      }

      tile = tiles.tile_at(column, row, z / tiles.z.side)
      patch = patches[tile]
      spec (now_was, before_was) = (now, before)
      proof if is_ready {
        prove tile == tiles.number(column, row, z / tiles.z.side)
        tiling.number_finds_pieces(tiles, column, row, z / tiles.z.side)
        tiling.core_is_in_the_hall(tiles, @problem.grid.region, tile, patch.core)
        prove @layout.covers(patch.core.x.grown(0, @loaded.x), patch.core.y.grown(0, @loaded.y))
      }

      @layout.load(edit now, @loaded, z, patch.core, patch.now)
      @layout.load(edit before, @loaded, z, patch.core, patch.before)
      proof if is_ready {
        patch_is_loaded(
          self,
          now_was,
          now,
          z,
          steps,
          patch.core,
          patch.now,
          (column + 1) * tiles.x.side,
        )
        patch_is_loaded(
          self,
          before_was,
          before,
          z,
          steps - 1,
          patch.core,
          patch.before,
          (column + 1) * tiles.x.side,
        )
      }
    }
  }

  spec (now_loaded, before_loaded) = (now, before)
  @layout.clear_padding(edit now, tiles.x.length)
  @layout.clear_padding(edit before, tiles.x.length)
  proof if is_ready {
    plane_is_loaded(self, now_loaded, now, z, steps)
    plane_is_loaded(self, before_loaded, before, z, steps - 1)
  }
}

// Takes plane `z` through the round's `step`th step, in `valid`.
inline fn Job.step_plane(self, valid: Region, z: Int, step: Int, stack: Stack, edit before: [F32]) {
  spec margin = @round.depth - step
  spec is_ready = @can_advance(stack, old before, margin, z, @round.first_step + step - 1)
    and @is_valid_region(valid, margin)
    and valid.z.has(z)
  claim if is_ready { @holds(before, margin, z, @round.first_step + step) }

  advance_plane(@problem.grid, @layout, valid, z, stack, edit before)
  spec stepped = before

  // Every tile whose halo holds the source has to sound it.
  (source, time) = (@problem.source, @round.first_step + step - 1)
  if z == source.z and time < @problem.pulse.size and valid.has(source) {
    before[@layout.offset(source.x, source.y)] += @problem.pulse[time]
    proof if is_ready {
      window.only_row_is_written(
        @layout,
        stepped,
        before,
        Span { start: source.x, end: source.x + 1 },
        source.y,
      )
    }
  }

  proof if is_ready {
    plane_is_stepped(self, stack, valid, margin, z, time, old before, stepped, before)
  }
}

fn Window.plane(self, moment: Int, z: Int) -> edit [F32] {
  @moments[moment].chunk(@layout.slot(z), @layout.plane_size)
}

// `microphones` have to be in order of height.
fn record_plane(edit microphones: [Microphone], layout: Layout, z: Int, plane: [F32]) {
  first = microphones.partition_point(microphone => microphone.cell.z < z)
  for edit microphone in microphones[first..] {
    if microphone.cell.z > z { break }
    microphone.samples.push(plane[layout.offset(microphone.cell.x, microphone.cell.y)])
  }
}

// Takes one tile through a round, from `patches` into `patch`.
//
// The planes enter the window from the bottom up. As each one enters, step 1 can be done on the
// plane below it, step 2 on the one below that, and so on. So a plane gets all of its steps and
// leaves while only `depth + 2` planes are in cache, however tall the tile is.
fn advance_tile(
  problem: Problem,
  tiles: Tiling,
  round: Round,
  patches: [Patch],
  edit work: Window,
  edit patch: Patch,
  edit microphones: [Microphone],
) {
  (core, depth) = (patch.core, round.depth)
  loaded = valid_region(core, depth, problem.grid.region)
  layout = Layout(loaded, depth)
  job = Job { problem, round, core, loaded, layout }
  work.reset(layout)

  for newest in loaded.z.start..core.z.end + depth {
    if loaded.z.has(newest) {
      (slot, size) = (layout.slot(newest), layout.plane_size)
      work.moments.edit_two(0, 1, (now, before) => {
        job.load_plane(
          tiles,
          patches,
          newest,
          edit now.chunk(slot, size),
          edit before.chunk(slot, size),
        )
      })
    }

    for step in max(1, newest - loaded.z.end + 1)..=min(depth, newest - loaded.z.start) {
      z = newest - step
      valid = valid_region(core, depth - step, problem.grid.region)
      if not valid.z.has(z) { continue }

      size = layout.plane_size
      work.moments.edit_two((step + 1) % 2, step % 2, (now, before) => {
        stack = Stack {
          below: now.chunk(layout.slot(z - 1), size),
          now: now.chunk(layout.slot(z), size),
          above: now.chunk(layout.slot(z + 1), size),
        }

        job.step_plane(valid, z, step, stack, edit before.chunk(layout.slot(z), size))
      })

      record_plane(edit microphones, layout, z, work.plane(step % 2, z))
    }

    finished = newest - depth
    if core.z.has(finished) {
      layout.store(work.plane(depth % 2, finished), finished, core, edit patch.now)
      layout.store(work.plane((depth + 1) % 2, finished), finished, core, edit patch.before)
    }
  }
}

fn join_patches(region: Region, patches: [Patch]) -> List<F32> {
  var field = List.filled(region.volume(), F32(0))
  for patch in patches {
    length = patch.core.x.size()
    for z in patch.core.z.start..patch.core.z.end {
      for y in patch.core.y.start..patch.core.y.end {
        first = Cell { x: patch.core.x.start, y, z }
        (from, to) = (patch.core.index_of(first), region.index_of(first))
        field[to..to + length].copy_from(patch.now[from..from + length])
      }
    }
  }

  field
}

// Gives each seat to the one tile that owns its cell.
fn place_microphones(problem: Problem, tiles: Tiling) -> List<List<Microphone>> {
  var microphones = List.filled(tiles.count(), List<Microphone>())
  for seat, cell in problem.seats {
    microphones[tiles.owner(cell)].push(Microphone { seat, cell, samples: [] })
  }

  for edit owned in microphones { owned.sort_by(microphone => microphone.cell.z) }
  microphones
}

// Runs all the rounds, and returns the patches after the last.
fn run_rounds(
  problem: Problem,
  plan: Plan,
  tiles: Tiling,
  edit microphones: [List<Microphone>],
) -> List<Patch> {
  var patches = List.filled_by(tiles.count(), tile => Patch.silent(tiles.core(tile)))
  var next = List.filled_by(tiles.count(), tile => Patch.silent(tiles.core(tile)))

  // Each thread takes a run of neighboring tiles through a window of its own.
  share = tiles.count().ceil_div(plan.threads)
  unused = Window { layout: Layout(tiles.core(0), 1), moments: [[], []] }
  var windows = List.filled(tiles.count().ceil_div(share), unused)

  for first_step in 0..problem.steps by plan.depth {
    round = Round { first_step, depth: min(plan.depth, problem.steps - first_step) }
    parallel.each_index(windows.size, thread => {
      edit work = windows[thread]
      edit owned = microphones.chunk_up_to(thread, share)
      for index, edit patch in next.chunk_up_to(thread, share) {
        advance_tile(problem, tiles, round, patches, edit work, edit patch, edit owned[index])
      }
    })

    swap(edit patches, edit next)
  }

  patches
}

pub fn solve(problem: Problem, plan: Plan) -> Solution {
  tiles = Tiling(problem.grid.region, plan.tile)
  var microphones = place_microphones(problem, tiles)
  patches = run_rounds(problem, plan, tiles, edit microphones)

  var recordings = List.filled(problem.seats.size, List<F32>())
  for owned in take microphones {
    for microphone in take owned { recordings[microphone.seat] = microphone.samples }
  }

  Solution { field: join_patches(problem.grid.region, patches), recordings }
}
