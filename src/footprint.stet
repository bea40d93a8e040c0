// Estimates a run's memory before it starts, so that a mistyped cell size gets a message and
// doesn't exhaust the machine. It counts in floats, which can't overflow.
import ./hall { Hall }
import ./planning { Division, TilePlan }
import ./space { Region }
import ./tiling { Cuts, Tiling }
import ./window { Layout }

const bytes_per_cell = 8.0              // Two moments, in 32 bits each.
const bytes_per_sample = 8.0            // A growing list may have twice the room that it needs.
const bytes_per_tile = 300.0            // Two patches and a list of seats, without their contents.
const bytes_per_row = 16.0              // Where the row's kind is stored, in a growing list.
const bytes_per_cell_in_a_row = 100.0   // The five rows of admittances that make a kind of row.
const bytes_per_row_in_a_level = 400.0  // The lists of the solids that cross it, at a few heights.

fn side_with_halos(cuts: Cuts, depth: Int) -> Int { min(cuts.side + 2 * depth, cuts.length) }

// The second copy of the field, and the threads' windows.
fn extra_for_tiles(region: Region, plan: TilePlan, depth: Int) -> F64 {
  tiles = Tiling(region, plan.tile)
  loaded = Region.of_size(
    side_with_halos(tiles.x, depth),
    side_with_halos(tiles.y, depth),
    side_with_halos(tiles.z, depth),
  )

  windows = F64(min(plan.threads, tiles.count())) * F64(Layout(loaded, depth).size())
  bytes_per_cell * (F64(region.volume()) + windows) + bytes_per_tile * F64(tiles.count())
}

// Slabs only hold every sample if the pulse is very low, so a run may need far less than this.
// They're all counted anyway, so that a mistyped number of steps is refused too, and doesn't fill
// the disk.
pub fn bytes_of_samples(room: Hall, steps: Int) -> F64 {
  bytes_per_sample * F64(room.seats.size) * F64(steps)
}

// What the run needs besides its samples.
pub fn bytes_of_grid(region: Region, steps: Int, division: Division) -> F64 {
  plain = bytes_per_cell * F64(region.volume())
    + bytes_per_row * F64(region.y.size() * region.z.size())
    + bytes_per_cell_in_a_row * F64(region.x.size())
    + bytes_per_row_in_a_level * F64(region.y.size())

  match division {
    :plain => plain
    :tiles(plan) => plain + extra_for_tiles(region, plan, min(plan.depth, steps))
    :slabs(plan) => plan.bytes(region)
      + bytes_per_row * F64(region.x.size() * region.z.size())
      + bytes_per_cell_in_a_row * F64(region.y.size())
  }
}
