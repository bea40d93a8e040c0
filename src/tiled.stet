// The solver for tiles of any size, which is used for --tile and for halls that don't suit slabs.
// In each *round*, threads take tiles and advance them by several steps.
//
// A round reads one copy of the field and writes another, and a tile writes only its own core and
// its own seats' recordings. So tiles can run in any order, and on any thread.
part proofs/tiled_plane, proofs/tiled_ring, proofs/tiled_rounds

import parallel
import ./planning { TilePlan }
import ./simulation { Problem, Solution }
import ./space { Cell, Region, Span }
import ./tables { is_only_change, is_zeros, table_row }
import ./tiling { Tiling, valid_region }
import ./wave
import ./window { Layout, Patch, Stack, advance_plane }

// `seat` is a position in the problem's list of seats.
type Microphone { seat: Int, cell: Cell, samples: List<F32> }

type Round { first_step: Int, depth: Int }

// One tile's share of a round. `loaded` is its core and its whole halo.
type Job { problem: read Problem, round: Round, core: Region, loaded: Region, layout: Layout }

// The two moments that a tile is working on. Step `s` of a round, counting from 1, overwrites
// `moments[s % 2]`, so the round starts with the latest pressures in `moments[0]`.
type Window { moments: [List<F32>; 2] = [[], []] }

// Makes the window all zeros, in a new layout. It keeps its memory, since getting fresh pages for
// each tile takes longer than the tile's arithmetic.
fn Window.reset(edit self, layout: Layout) {
  claim every moment in @moments {
    is_zeros(moment) and moment.size == (layout.ring_planes + 1) * layout.plane_size
  }

  for edit moment in @moments {
    moment.clear()
    moment.grow_to(layout.size(), 0.0)
  }
}

// Copies plane `z` of the core and its halo from the patches that own it.
fn Job.load_plane(
  self,
  tiles: Tiling,
  patches: [Patch],
  z: Int,
  edit now: [F32],
  edit before: [F32],
) {
  spec steps = @round.first_step
  spec is_ready = @is_sound()
    and are_after(@problem, tiles, patches, steps)
    and @loaded.z.has(z)
    and is_bordered(@layout, old now)
    and is_bordered(@layout, old before)
  claim if is_ready {
    @holds(now, @round.depth, z, steps) and @holds(before, @round.depth, z, steps - 1)
  }

  columns = tiles.x.touching(@loaded.x)
  rows = tiles.y.touching(@loaded.y)
  for row in rows.start..rows.end {
    invariant if is_ready {
      @is_loading(now, z, steps, row * tiles.y.side, 0, 0)
        and @is_loading(before, z, steps - 1, row * tiles.y.side, 0, 0)
    }

    spec bottom = row * tiles.y.side
    spec top = min(bottom + tiles.y.side, tiles.y.length)
    for column in columns.start..columns.end {
      invariant if is_ready {
        @is_loading(now, z, steps, bottom, top, column * tiles.x.side)
          and @is_loading(before, z, steps - 1, bottom, top, column * tiles.x.side)
      }

      patch = patches[tiles.tile_at(column, row, z / tiles.z.side)]
      spec (now_was, before_was, end) = (now, before, (column + 1) * tiles.x.side)
      proof if is_ready { patch_is_in_the_halo(self, tiles, patches, column, row, z) }
      @layout.load(patch, @loaded, z, edit now, edit before)
      proof if is_ready {
        patch_is_loaded(self, now_was, now, z, steps, patch.core, patch.now, end)
        patch_is_loaded(self, before_was, before, z, steps - 1, patch.core, patch.before, end)
      }
    }
  }

  spec (now_loaded, before_loaded) = (now, before)
  @layout.clear_padding(edit now, tiles.x.length)
  @layout.clear_padding(edit before, tiles.x.length)
  proof if is_ready {
    plane_is_loaded(self, now_loaded, now, z, steps)
    plane_is_loaded(self, before_loaded, before, z, steps - 1)
  }
}

// Takes plane `z` through the round's `step`th step, in `valid`.
inline fn Job.step_plane(self, valid: Region, z: Int, step: Int, stack: Stack, edit before: [F32]) {
  spec margin = @round.depth - step
  spec is_ready = @can_advance(stack, old before, margin, z, @round.first_step + step - 1)
    and @is_valid_region(valid, margin)
    and valid.z.has(z)
  claim if is_ready { @holds(before, margin, z, @round.first_step + step) }

  advance_plane(@problem.grid, @layout, valid, z, stack, edit before)
  spec stepped = before

  // Every tile whose halo holds the source has to sound it.
  (source, time) = (@problem.source, @round.first_step + step - 1)
  if z == source.z and time < @problem.pulse.size and valid.has(source) {
    before[@layout.offset(source.x, source.y)] += @problem.pulse[time]
  }

  proof if is_ready {
    plane_is_stepped(self, stack, valid, margin, z, time, old before, stepped, before)
  }
}

inline fn plane_of(moment: [F32], layout: Layout, z: Int) -> edit [F32] {
  moment.chunk(layout.slot(z), layout.plane_size)
}

// `microphones` have to be in order of height.
fn record_plane(edit microphones: [Microphone], layout: Layout, z: Int, plane: [F32]) {
  spec was = old microphones
  claim if is_in_order(was) {
    every at, microphone in microphones { microphone.has_heard(was[at], layout, z, plane) }
  }

  first = microphones.partition_point(microphone => microphone.cell.z < z)
  for at in first..microphones.size {
    edit microphone = microphones[at]
    if microphone.cell.z > z { break }
    microphone.samples.push(plane[layout.offset(microphone.cell.x, microphone.cell.y)])
  }
}

// Brings plane `newest` into the window, if the tile needs it.
inline fn Job.bring_in(self, tiles: Tiling, patches: [Patch], newest: Int, edit work: Window) {
  spec is_ready = @is_sound()
    and are_after(@problem, tiles, patches, @round.first_step)
    and @is_at(old work, newest, 0)
  claim if is_ready { @is_at(work, newest, 1) }

  if not @loaded.z.has(newest) { return }

  spec size = @layout.plane_size
  proof if is_ready {
    unfold table_row(work.moments[0], size, @slot(newest))
    unfold table_row(work.moments[1], size, @slot(newest))
  }

  work.moments.edit_two(0, 1, (now, before) => {
    @load_plane(
      tiles,
      patches,
      newest,
      edit plane_of(edit now, @layout, newest),
      edit plane_of(edit before, @layout, newest),
    )
  })

  proof if is_ready {
    unfold table_row(work.moments[0], size, @slot(newest))
    unfold table_row(work.moments[1], size, @slot(newest))
    plane_has_come_in(self, old work, work, newest)
  }
}

// Does step `step` in the plane that's that far below `newest`, if the tile needs it.
inline fn Job.take_step(
  self,
  newest: Int,
  step: Int,
  edit work: Window,
  edit microphones: [Microphone],
) {
  spec is_ready = @is_sound()
    and 1 <= step <= @round.depth
    and @is_at(old work, newest, step)
    and are_placed(@problem, @core, old microphones)
    and @has_recorded(old microphones, newest, step)
  claim if is_ready {
    @is_at(work, newest, step + 1)
      and are_same_seats(old microphones, microphones)
      and @has_recorded(microphones, newest, step + 1)
  }

  (z, valid) = (newest - step, valid_region(@core, @round.depth - step, @problem.grid.region))
  if not valid.z.has(z) {
    proof if is_ready { window_moves_on(self, work, newest, step, newest, step + 1) }
    return
  }

  spec size = @layout.plane_size
  proof if is_ready {
    plane_is_ready(self, work, newest, step, z - 1)
    plane_is_ready(self, work, newest, step, z)
    plane_is_ready(self, work, newest, step, z + 1)
    unfold table_row(work.moments[(step + 1) % 2], size, @slot(z - 1))
    unfold table_row(work.moments[(step + 1) % 2], size, @slot(z))
    unfold table_row(work.moments[(step + 1) % 2], size, @slot(z + 1))
    unfold table_row(work.moments[step % 2], size, @slot(z))
  }

  work.moments.edit_two((step + 1) % 2, step % 2, (now, before) => {
    stack = Stack {
      below: plane_of(now, @layout, z - 1),
      now: plane_of(now, @layout, z),
      above: plane_of(now, @layout, z + 1),
    }

    @step_plane(valid, z, step, stack, edit plane_of(edit before, @layout, z))
  })

  proof if is_ready {
    unfold table_row(work.moments[step % 2], size, @slot(z))
    plane_has_stepped(self, old work, work, newest, step)
  }

  // Only a seat's owner records it.
  latest = plane_of(work.moments[step % 2], @layout, z)
  record_plane(edit microphones, @layout, z, latest)
  proof if is_ready {
    step_is_recorded(self, old microphones, microphones, latest, newest, step)
  }
}

// Copies out the plane that has just had its last step, if it's one of the core's.
inline fn Job.send_out(self, newest: Int, work: Window, edit patch: Patch) {
  spec is_ready =
    @is_sound() and @is_at(work, newest + 1, 0) and @has_stored(old patch, newest - @round.depth)
  claim if is_ready { @has_stored(patch, newest + 1 - @round.depth) }

  (depth, z) = (@round.depth, newest - @round.depth)
  if not @core.z.has(z) {
    proof if is_ready { space.cells_are_inside(@core) }

    return
  }

  (now, before) = (
    plane_of(work.moments[depth % 2], @layout, z),
    plane_of(work.moments[(depth + 1) % 2], @layout, z),
  )
  @layout.store(now, before, z, edit patch)
  proof if is_ready {
    prove @has_plane(work, z, depth)
    unfold table_row(work.moments[depth % 2], @layout.plane_size, @slot(z))
    unfold table_row(work.moments[(depth + 1) % 2], @layout.plane_size, @slot(z))
    plane_is_stored(self, now, 0, z, @round.first_step + depth, (old patch).now, patch.now)
    plane_is_stored(
      self,
      before,
      1,
      z,
      @round.first_step + depth - 1,
      (old patch).before,
      patch.before,
    )
  }
}

// Takes one tile through a round, from `patches` into `patch`.
//
// The planes enter the window from the bottom up. As each one enters, step 1 can be done on the
// plane below it, step 2 on the one below that, and so on. So a plane gets all of its steps and
// leaves while only `depth + 2` planes are in cache, however tall the tile is.
fn advance_tile(
  problem: Problem,
  tiles: Tiling,
  round: Round,
  patches: [Patch],
  edit work: Window,
  edit patch: Patch,
  edit microphones: [Microphone],
) {
  spec steps = round.first_step + round.depth
  spec is_ready = is_solvable(problem)
    and round.is_in(problem)
    and are_after(problem, tiles, patches, round.first_step)
    and (old patch).fits(problem)
    and are_recorded(problem, (old patch).core, old microphones, round.first_step)
  claim if is_ready {
    patch.core == (old patch).core and patch.is_after(problem, steps)
  }

  claim if is_ready {
    are_same_seats(old microphones, microphones)
      and are_recorded(problem, patch.core, microphones, steps)
  }

  (core, depth) = (patch.core, round.depth)
  loaded = valid_region(core, depth, problem.grid.region)
  job = Job { problem, round, core, loaded, layout: Layout(loaded, depth) }
  work.reset(job.layout)
  proof if is_ready {
    prove job.is_sound()
    zeros_are_clean(job.layout, work.moments[0])
    space.cells_are_inside(core)
  }

  for newest in loaded.z.start..core.z.end + depth {
    invariant if is_ready {
      job.is_at(work, newest, 0) and job.has_stored(patch, newest - depth)
    }

    invariant if is_ready {
      are_same_seats(old microphones, microphones) and job.has_recorded(microphones, newest, 0)
    }

    job.bring_in(tiles, patches, newest, edit work)
    first = max(1, newest - loaded.z.end + 1)
    end = max(min(depth, newest - loaded.z.start) + 1, first)
    proof if is_ready { window_moves_on(job, work, newest, 1, newest, first) }
    for step in first..end {
      invariant if is_ready { job.is_at(work, newest, step) }
      invariant if is_ready {
        are_same_seats(old microphones, microphones) and job.has_recorded(microphones, newest, step)
      }

      job.take_step(newest, step, edit work, edit microphones)
    }

    proof if is_ready { window_moves_on(job, work, newest, end, newest + 1, 0) }
    job.send_out(newest, work, edit patch)
  }
}

// Takes a run of neighboring tiles through a round, in one window.
fn advance_tiles(
  problem: Problem,
  tiles: Tiling,
  round: Round,
  patches: [Patch],
  edit work: Window,
  edit next: [Patch],
  edit microphones: [List<Microphone>],
) {
  spec is_ready = is_solvable(problem)
    and round.is_in(problem)
    and are_after(problem, tiles, patches, round.first_step)
    and (old microphones).size == (old next).size
    and every at, patch in old next {
      is_waiting(problem, patch, (old microphones)[at], round.first_step)
    }

  spec steps = round.first_step + round.depth
  claim if is_ready {
    every at, patch in next {
      is_done(problem, (old next)[at], patch, (old microphones)[at], microphones[at], steps)
    }
  }

  for index in 0..next.size {
    advance_tile(
      problem,
      tiles,
      round,
      patches,
      edit work,
      edit next[index],
      edit microphones[index],
    )
  }
}

// Takes every tile through a round, from `patches` into `next`. Each thread has one of the windows.
fn run_round(
  problem: Problem,
  tiles: Tiling,
  round: Round,
  patches: [Patch],
  share: Size,
  edit windows: [Window],
  edit next: [Patch],
  edit microphones: [List<Microphone>],
) {
  spec is_ready = is_solvable(problem)
    and round.is_in(problem)
    and are_after(problem, tiles, patches, round.first_step)
    and (old microphones).size == (old next).size
    and (old next).size <= (old windows).size * share
    and every at, patch in old next {
      is_waiting(problem, patch, (old microphones)[at], round.first_step)
    }

  spec steps = round.first_step + round.depth
  claim if is_ready {
    every at, patch in next {
      is_done(problem, (old next)[at], patch, (old microphones)[at], microphones[at], steps)
    }
  }

  parallel.each_index(windows.size, thread => {
    invariant if is_ready {
      every at, patch in next {
        if at < thread * share {
          is_done(problem, (old next)[at], patch, (old microphones)[at], microphones[at], steps)
        } else {
          identical(patch, (old next)[at]) and identical(microphones[at], (old microphones)[at])
        }
      }
    }

    edit work = windows[thread]
    edit owned = microphones.chunk_up_to(thread, share)
    advance_tiles(
      problem,
      tiles,
      round,
      patches,
      edit work,
      edit next.chunk_up_to(thread, share),
      edit owned,
    )
  })
}

fn join_patches(problem: Problem, tiles: ProofOnly<Tiling>, patches: [Patch]) -> List<F32> {
  spec is_ready = are_after(problem, tiles, patches, problem.steps)
  claim if is_ready {
    wave.is_field(problem, problem.grid.region, result, problem.steps)
  }

  region = problem.grid.region
  var field = List.filled(region.volume(), F32(0))
  proof if is_ready { owners_have_their_cells(problem, tiles, patches) }
  for tile, patch in patches {
    invariant if is_ready { is_joined(problem, tiles, field, tile, 0, 0) }

    length = patch.core.x.size()
    proof if is_ready { tiling.core_is_in_the_hall(tiles, region, tile, patch.core) }
    for z in patch.core.z.start..patch.core.z.end {
      invariant if is_ready {
        is_joined(problem, tiles, field, tile, patch.core.y.start, z)
      }

      for y in patch.core.y.start..patch.core.y.end {
        invariant if is_ready { is_joined(problem, tiles, field, tile, y, z) }

        spec was = field
        first = Cell { x: patch.core.x.start, y, z }
        (from, to) = (patch.core.index_of(first), region.index_of(first))
        field[to..to + length].copy_from(patch.now[from..from + length])
        proof if is_ready {
          row_is_joined(problem, tiles, patches, tile, y, z, was, field)
        }
      }
    }
  }

  field
}

// Gives each seat to the one tile that owns its cell.
fn place_microphones(problem: Problem, tiles: Tiling) -> List<List<Microphone>> {
  claim are_new(problem, tiles, result), has_each_seat(problem, tiles, result, problem.seats.size)
  claim every owned in result { is_in_order(owned) }

  var microphones = List.filled(tiles.count(), List<Microphone>())
  for seat, cell in problem.seats {
    invariant are_new(problem, tiles, microphones), has_each_seat(problem, tiles, microphones, seat)

    owner = tiles.owner(cell)
    prove owner == tiles.owner_of(cell.x, cell.y, cell.z)
    microphones[owner].push(Microphone { seat, cell, samples: [] })
  }

  for tile in 0..microphones.size { microphones[tile].sort_by(microphone => microphone.cell.z) }

  microphones
}

// Runs all the rounds, and returns the patches after the last.
fn run_rounds(
  problem: Problem,
  plan: TilePlan,
  tiles: Tiling,
  edit microphones: [List<Microphone>],
) -> List<Patch> {
  spec is_ready = is_solvable(problem)
    and tiles.is_of(problem.grid.region)
    and are_new(problem, tiles, old microphones)
    and every owned in old microphones { is_in_order(owned) }
  claim if is_ready {
    is_between_rounds(problem, tiles, result, old microphones, microphones, problem.steps)
  }

  var patches = List.filled_by(tiles.count(), tile => Patch.silent(tiles.core(tile)))
  var next = copy patches
  proof if is_ready {
    prove every tile, patch in patches {
      patch.fits(problem)
        and patch.is_after(problem, 0)
        and are_recorded(problem, patch.core, microphones[tile], 0)
    } by {
      first_round_is_ready(problem, tiles, tile, patch, microphones[tile])
    }
  }

  share = tiles.count().ceil_div(plan.threads)
  var windows = List.filled(tiles.count().ceil_div(share), Window {}), first_step = 0
  while first_step < problem.steps {
    invariant 0 <= first_step <= problem.steps, tiles.tiles() <= windows.size * share
    invariant if is_ready {
      is_between_rounds(problem, tiles, patches, old microphones, microphones, first_step)
        and are_spare(problem, patches, next)
    }

    round = Round { first_step, depth: min(plan.depth, problem.steps - first_step) }
    proof if is_ready {
      prove every tile, patch in next { is_waiting(problem, patch, microphones[tile], first_step) }
    }

    run_round(problem, tiles, round, patches, share, edit windows, edit next, edit microphones)
    first_step += round.depth
    proof if is_ready {
      prove every tile, patch in next {
        patch.core == patches[tile].core
          and patch.is_after(problem, first_step)
          and are_same_seats((old microphones)[tile], microphones[tile])
          and are_recorded(problem, patch.core, microphones[tile], first_step)
      }
    }

    swap(edit patches, edit next)
  }

  patches
}

// Puts the recordings in the seats' order.
fn collect_recordings(
  problem: Problem,
  take microphones: List<List<Microphone>>,
) -> List<List<F32>> {
  spec all = old microphones
  claim result.size == problem.seats.size
  claim if are_finished(problem, all) {
    every owned in all { are_collected(problem, owned, result) }
  }

  var recordings = List.filled(problem.seats.size, List<F32>())
  for tile, owned in take microphones {
    for at, microphone in take owned {
      invariant if are_finished(problem, all) {
        every done in 0..tile { are_collected(problem, all[done], recordings) }
      }

      invariant if are_finished(problem, all) {
        are_collected(problem, all[tile][..at], recordings)
      }

      recordings[microphone.seat] = microphone.samples
    }
  }

  recordings
}

pub fn solve(problem: Problem, plan: TilePlan) -> Solution {
  // Whatever the plan, it's the answer that the plain sweep is proved to give.
  claim if wave.is_bounded(problem) and problem.grid.is_padded() {
    wave.is_solution(problem, result)
  }

  tiles = Tiling(problem.grid.region, plan.tile)
  var microphones = place_microphones(problem, tiles)
  patches = run_rounds(problem, plan, tiles, edit microphones)
  prove if is_solvable(problem) {
    are_finished(problem, microphones)
      and has_each_seat(problem, tiles, microphones, problem.seats.size)
  }

  recordings = collect_recordings(problem, microphones)
  Solution { field: join_patches(problem, proof_only(tiles), patches), recordings }
}
