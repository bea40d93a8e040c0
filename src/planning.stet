// Chooses how to divide the work. A plan changes how long a run takes, and never its results.
import ./grid { lanes }
import ./space { Region }
import ./tiling { Cuts, Side, TileSize, Tiling }

pub type Depth = Int where 1 <= it <= 1_000_000_000_000
pub type Threads = Int where 1 <= it <= 256

pub data Plan { tile: TileSize, depth: Depth, threads: Threads }

// `strip` is how many rows of a slab pass through the cache at a time.
pub data SlabPlan { slabs: Threads, depth: Depth, strip: Side }

// These came from timing halls of 1 to 75 million cells. They make a window of 1 to 3 MB. Smaller
// tiles lose more to their halos than they gain by fitting a faster cache.
pub const usual_depth = 12
const longest_tile = 256
const widest_tile = 64

// A piece has a halo toward each of its neighbors, which over a round averages half of `depth`.
fn average_side(cuts: Cuts, depth: Depth) -> F64 {
  halos = min(cuts.count() - 1, 2)
  F64(min(cuts.side + halos * depth / 2, cuts.length))
}

// The tile that gives the busiest thread the least to do, halos included. Its height is free,
// since a window only holds a few planes at once.
pub fn choose_tile(region: Region, depth: Depth, threads: Threads) -> TileSize {
  (length, width, height) = (region.x.size(), region.y.size(), region.z.size())
  x = length.ceil_div(length.ceil_div(longest_tile)).round_up(lanes)
  fewest_across = width.ceil_div(widest_tile)

  var candidates = List<TileSize>()
  for across in fewest_across..fewest_across + threads {
    for up in 1..=threads {
      candidates.push(TileSize { x, y: width.ceil_div(across), z: height.ceil_div(up) })
    }
  }

  best = candidates.min_by(size => {
    tiles = Tiling(region, size)
    share = tiles.count().ceil_div(threads)
    F64(share) * average_side(tiles.y, depth) * average_side(tiles.z, depth)
  })

  best else panic("there's at least one candidate")
}
