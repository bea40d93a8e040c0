// Chooses how to divide the work. A plan changes how long a run takes, and never its results.
import ./tiling { TileSize }

pub type Depth = Int where 1 <= it <= 1_000_000_000_000
pub type Threads = Int where 1 <= it <= 256

pub data Plan { tile: TileSize, depth: Depth, threads: Threads }
