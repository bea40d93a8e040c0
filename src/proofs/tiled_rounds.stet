// What all the tiles hold between rounds.
part of tiled

// Whether each seat has a microphone with the tile that owns its cell.
spec fn has_each_seat(
  problem: Problem,
  tiles: Tiling,
  microphones: [List<Microphone>],
  count: Int,
) -> Bool {
  count <= problem.seats.size and every seat in 0..count {
    cell = problem.seats[seat]
    microphones.get(tiles.owner_of(cell.x, cell.y, cell.z)) is some(owned)
      and any microphone in owned { microphone.seat == seat }
  }
}

// Whether it's for a seat that this tile owns, and has heard nothing yet.
spec fn Microphone.is_new(self, problem: Problem, tiles: Tiling, tile: Int) -> Bool {
  problem.seats.get(@seat) == @cell
    and @samples.is_empty()
    and tile == tiles.owner_of(@cell.x, @cell.y, @cell.z)
}

spec fn is_in_order(microphones: [Microphone]) -> Bool {
  every j in 0..microphones.size {
    every i in 0..j { microphones[i].cell.z <= microphones[j].cell.z }
  }
}

spec fn are_new(problem: Problem, tiles: Tiling, microphones: [List<Microphone>]) -> Bool {
  microphones.size == tiles.tiles() and every tile, owned in microphones {
    every microphone in owned { microphone.is_new(problem, tiles, tile) }
  }
}

// Whether a tile is ready to be taken through the round that starts after this many steps.
spec fn is_waiting(problem: Problem, patch: Patch, microphones: [Microphone], steps: Int) -> Bool {
  opaque

  patch.fits(problem) and are_recorded(problem, patch.core, microphones, steps)
}

// Whether a tile has been through the round that ends after this many steps.
spec fn is_done(
  problem: Problem,
  was: Patch,
  patch: Patch,
  placed: [Microphone],
  microphones: [Microphone],
  steps: Int,
) -> Bool {
  opaque

  patch.core == was.core
    and patch.is_after(problem, steps)
    and are_same_seats(placed, microphones)
    and are_recorded(problem, patch.core, microphones, steps)
}

// Whether every tile has taken this many steps, with the microphones that it started with.
spec fn is_between_rounds(
  problem: Problem,
  tiles: Tiling,
  patches: [Patch],
  placed: [List<Microphone>],
  microphones: [List<Microphone>],
  steps: Int,
) -> Bool {
  are_after(problem, tiles, patches, steps)
    and microphones.size == patches.size
    and placed.size == patches.size
    and every tile, owned in microphones {
      are_same_seats(placed[tile], owned)
        and are_recorded(problem, patches[tile].core, owned, steps)
    }
}

// Whether they can take the next round's results.
spec fn are_spare(problem: Problem, patches: [Patch], next: [Patch]) -> Bool {
  next.size == patches.size and every tile, patch in next {
    patch.core == patches[tile].core and patch.fits(problem) and patches[tile].fits(problem)
  }
}

proof fn first_round_is_ready(
  problem: Problem,
  tiles: Tiling,
  tile: Int,
  patch: Patch,
  owned: [Microphone],
) {
  require tiles.is_of(problem.grid.region),
    0 <= tile < tiles.tiles(),
    tiles.is_core(tile, patch.core),
    patch.is_silent()
  require is_in_order(owned), every microphone in owned { microphone.is_new(problem, tiles, tile) }
  claim patch.fits(problem), patch.is_after(problem, 0), are_recorded(problem, patch.core, owned, 0)

  tiling.core_is_in_the_hall(tiles, problem.grid.region, tile, patch.core)
  prove every microphone in owned { patch.core.has(microphone.cell) } by {
    tiling.owner_has_cell(tiles, microphone.cell.x, microphone.cell.y, microphone.cell.z)
  }
}

// Whether the field has the final pressures of the tiles before `tile`, and of its rows before this
// one.
spec fn is_joined(
  problem: Problem,
  tiles: Tiling,
  field: [F32],
  tile: Int,
  y: Int,
  z: Int,
) -> Bool {
  region = problem.grid.region
  field.size == region.cell_count() and every index, found in field {
    cell = region.cell_at(index)
    owner = tiles.owner_of(cell.x, cell.y, cell.z)
    not (owner < tile or (owner == tile and (cell.z < z or (cell.z == z and cell.y < y))))
      or identical(found, wave.pressure_at(problem, region, index, problem.steps))
  }
}

proof fn owners_have_their_cells(problem: Problem, tiles: Tiling, patches: [Patch]) {
  require are_tiles(problem, tiles, patches)

  spec region = problem.grid.region
  claim every index in 0..region.cell_count() {
    cell = region.cell_at(index)
    patches.get(tiles.owner_of(cell.x, cell.y, cell.z)) is some(patch)
      and patch.core.contains(cell.x, cell.y, cell.z)
  } by {
    cell = region.cell_at(index)
    space.cell_finds_index(region, index)
    tiling.owner_has_cell(tiles, cell.x, cell.y, cell.z)
  }
}

proof fn row_is_joined(
  problem: Problem,
  tiles: Tiling,
  patches: [Patch],
  tile: Int,
  y: Int,
  z: Int,
  was: [F32],
  field: [F32],
) {
  require are_after(problem, tiles, patches, problem.steps),
    0 <= tile < patches.size,
    is_joined(problem, tiles, was, tile, y, z)

  spec region = problem.grid.region
  spec core = patches[tile].core
  spec from = core.index(core.x.start, y, z)
  spec to = region.index(core.x.start, y, z)

  require core.contains(core.x.start, y, z), field.size == was.size
  require every index, found in field {
    identical(
      found,
      if to <= index < to + core.x.end - core.x.start {
        patches[tile].now.get(from + index - to) else 0.0
      } else {
        was[index]
      },
    )
  }

  claim is_joined(problem, tiles, field, tile, y + 1, z)

  space.row_is_contiguous(region, core.x, y, z)
  owners_have_their_cells(problem, tiles, patches)
  prove every index in max(to, 0)..min(to + core.x.end - core.x.start, field.size) {
    identical(field[index], wave.pressure_at(problem, region, index, problem.steps))
  } by {
    wave.read_field(
      problem,
      core,
      patches[tile].now,
      problem.steps,
      core.x.start + index - to,
      y,
      z,
    )
  }
}

// Whether each of these microphones' seats has its whole recording.
spec fn are_collected(
  problem: Problem,
  microphones: [Microphone],
  recordings: [List<F32>],
) -> Bool {
  every microphone in microphones {
    problem.seats.get(microphone.seat) is some(cell)
      and recordings.get(microphone.seat) is some(samples)
      and wave.is_recording(problem, cell, samples, problem.steps)
  }
}

spec fn are_finished(problem: Problem, microphones: [List<Microphone>]) -> Bool {
  every owned in microphones {
    every microphone in owned {
      problem.seats.get(microphone.seat) == microphone.cell
        and wave.is_recording(problem, microphone.cell, microphone.samples, problem.steps)
    }
  }
}
