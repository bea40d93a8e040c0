// Chooses how to divide the work. A plan changes how long a run takes, and never its results.
import ./balance
import ./folded
import ./grid { lanes }
import ./slab
import ./space { Region }
import ./tiling { Cuts, Side, TileSize, Tiling }

pub type Depth = Int where 1 <= it <= 1_000_000_000_000
pub type Threads = Int where 1 <= it <= 256

pub type Division = plain | tiles(TilePlan) | slabs(SlabPlan)

pub data TilePlan { tile: TileSize, depth: Depth, threads: Threads }

// `strip` is how many rows of a slab pass through the cache at a time.
pub data SlabPlan { slabs: Threads, depth: Depth, strip: Side }

// A slab that has neighbors must be thick enough to give both of them their halos.
pub spec fn SlabPlan.fits(self, region: Region) -> Bool {
  @slabs == 1 or region.x.end - region.x.start >= 2 * @depth * @slabs
}

// These came from timing halls of 1 to 75 million cells. They make a window of 1 to 3 MB. Smaller
// tiles lose more to their halos than they gain by fitting a faster cache.
const usual_depth = 12
const longest_tile = 256
const widest_tile = 64

// A piece has a halo toward each of its neighbors, which over a round averages half of `depth`.
fn average_side(cuts: Cuts, depth: Depth) -> F64 {
  halos = min(cuts.count() - 1, 2)
  F64(min(cuts.side + halos * depth / 2, cuts.length))
}

// The tile that gives the busiest thread the least to do, halos included. Its height is free,
// since a window only holds a few planes at once.
fn choose_tile(region: Region, depth: Depth, threads: Threads) -> TileSize {
  (length, width, height) = (region.x.size(), region.y.size(), region.z.size())
  x = length.ceil_div(length.ceil_div(longest_tile)).round_up(lanes)
  fewest_across = width.ceil_div(widest_tile)

  var candidates = List<TileSize>()
  for across in fewest_across..fewest_across + threads {
    for up in 1..=threads {
      candidates.push(TileSize { x, y: width.ceil_div(across), z: height.ceil_div(up) })
    }
  }

  best = candidates.min_by(size => {
    tiles = Tiling(region, size)
    share = tiles.count().ceil_div(threads)
    F64(share) * average_side(tiles.y, depth) * average_side(tiles.z, depth)
  })

  best else panic("there's at least one candidate")
}

// The bytes of a slab that should be in a core's cache at once.
const cache_budget = 1 << 20

// Deeper rounds were no faster, in halls of 1 to 23 million cells, and their halos take more
// memory.
const deepest_slab = 8

// How many rows a strip can have, if it's to stay in cache for `depth` steps. Each row is there for
// two moments, in `depth + 2` planes and in one more that's on its way in.
fn rows_in_cache(region: Region, depth: Depth) -> Int {
  cache_budget / (4 * lanes * folded.row_size(region)) / (2 * (depth + 3))
}

// A strip has to fetch `depth` of the last one's rows again, so it should have twice as many.
fn suits_cache(region: Region, depth: Depth) -> Bool {
  rows_in_cache(region, depth) >= min(2 * depth, region.z.size())
}

// A deeper round makes fewer trips to memory, but each cut repeats `depth` planes' work in each
// step.
fn slab_depth(region: Region, threads: Threads) -> Depth {
  length = region.x.size()
  var depth =
    min((length / max(threads - 1, 1)).isqrt(), length / (2 * threads)).clamp(1, deepest_slab)
  while depth > 1 and not suits_cache(region, depth) { depth -= 1 }
  depth
}

// The bytes of the hall's planes, its two end walls, the halos and the spare planes.
pub fn SlabPlan.bytes(self, region: Region) -> F64 {
  planes = region.x.size() + 2 + (2 * @depth + balance.reach(@depth)) * (@slabs - 1)
  F64(4 * lanes) * F64(planes) * F64(slab.plane_size(region))
}

// Other tiles take this much for a cell, and each thread has a window of about `cache_budget`.
const bytes_per_tiled_cell = 16.0

// With less than this, a thread would spend longer meeting the others than it saves them.
const fewest_cells_for_a_slab = 16_000

// With less than this, starting a plane takes longer than its arithmetic.
const fewest_cells_for_a_plane = 128

// Returns none if other tiles would be faster or take less memory.
fn choose_slabs(region: Region, wanted_depth: Depth?, most_threads: Threads) -> SlabPlan? {
  require region.is_grid()
  claim never panics
  claim if result is some(plan) {
    plan.fits(region)
      and plan.slabs <= most_threads
      and (wanted_depth is none or wanted_depth == plan.depth)
  }

  threads = (region.volume() / fewest_cells_for_a_slab).clamp(1, most_threads)
  depth = wanted_depth else slab_depth(region, threads)
  slabs = min(threads, region.x.size() / (2 * depth))
  is_too_short = 2 * slabs < threads
  is_too_narrow =
    2 * region.y.size() < lanes or region.y.size() * region.z.size() < fewest_cells_for_a_plane
  is_too_wide = not suits_cache(region, 5)
  if is_too_short or is_too_narrow or is_too_wide { return none }

  // The strips lean, so together they cover a few more rows than there are.
  height = region.z.size()
  rows = height + depth - 1
  most = max(rows_in_cache(region, depth), 1)
  strip = if most >= height { rows } else { rows.ceil_div(rows.ceil_div(most)) }
  plan = SlabPlan { slabs, depth, strip }

  tiled_bytes = bytes_per_tiled_cell * F64(region.volume()) + F64(threads * cache_budget)
  if plan.bytes(region) <= tiled_bytes { plan } else { none }
}

// Slabs are several times faster than other tiles, so they're used unless a size is given.
pub fn divide(
  region: Region,
  tile: TileSize?,
  depth: Depth?,
  threads: Threads,
  cores: Int,
) -> Division {
  claim if result is :slabs(plan) { plan.fits(region) and plan.slabs <= min(threads, cores) }

  // What was asked for is what's used.
  claim match result {
    :slabs(plan) => tile is none and (depth is none or depth == plan.depth)
    :tiles(plan) => (tile is none or tile == plan.tile)
      and (depth is none or depth == plan.depth)
      and plan.threads == threads
    :plain => false
  }

  // Each slab needs a core, and a cut for a thread that has none would only add a halo.
  running = min(threads, cores)
  if tile is none and choose_slabs(region, depth, running) is some(plan) { return :slabs(plan) }

  tile_depth = depth else usual_depth
  :tiles(TilePlan {
    tile: tile else choose_tile(region, tile_depth, running),
    depth: tile_depth,
    threads,
  })
}
