// The command's operands and options. The comments on `Options` are what --help prints.
import cli
import ./planning { Depth, Threads }
import ./ranking { Measure }
import ./results { Destination }
import ./tiling { TileSize }

// Predicts when the early, low-pitched echoes of a stage sound reach each seat of a hall.
pub data Options {
  hall: cli.File,       // the hall description
  out: cli.File,        // the folder for pressure.csv, arrivals.csv, measures.csv and field.npy
  steps: Count = 1000,  // how many time steps to simulate
  arrivals: Count = 5,  // how many arrivals to list for each seat
  worst: Measure?,      // print every seat's figures, with the worst first
  tile: TileSize?,      // the cells in a tile, as in 160x48x32
  depth: Depth?,        // how many steps a tile takes at a time
  threads: Threads?,    // how many threads share the tiles
  plain: Bool,          // sweep the whole grid at each step, on one thread
  no_pressure: Bool,    // don't save pressure.csv, and remove an earlier run's
}
  where not plain or (tile is none and depth is none and threads is none),
    "--plain can't be used with --tile, --depth or --threads"

pub Options is cli.Cli {
  hall as "HALL",
  out as "OUT",
  steps as "-n --steps",
  worst as "--worst",
  tile as "--tile XxYxZ",
  threads as "-j --threads"
}

pub type Count = Int where 1 <= it <= 1_000_000_000_000

pub fn Options.destination(self) -> Destination {
  Destination { folder: @out.path(), skips_pressure: @no_pressure }
}
