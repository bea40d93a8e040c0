// How results leave a solver: a piece at a time, so that they can be saved without being held.
import ./simulation { Solution }
import ./space { Cell, Region, Span }

pub trait Solver {
  // Takes one or more of the steps that are left. For each, it adds a row with every seat's sample.
  // It may take none if the task is canceled.
  advance(edit self, edit samples: List<F32>)

  // After the last step, writes these rows of the field as little-endian floats, x changing
  // fastest.
  copy_field(self, rows: Span, z: Int, edit bytes: [u8])
}

// A solution that was worked out beforehand.
pub data Replay { region: Region, solution: Solution, step: Int = 0 }

pub Replay is Solver {
  fn advance(edit self, edit samples: List<F32>) {
    for recording in @solution.recordings { samples.push(recording[@step]) }
    @step += 1
  }

  fn copy_field(self, rows: Span, z: Int, edit bytes: [u8]) {
    first = @region.index_of(Cell { x: 0, y: rows.start, z })
    for at, pressure in @solution.field[first..first + rows.size() * @region.x.size()] {
      bytes.store_le32(4 * at, pressure.bits())
    }
  }
}
