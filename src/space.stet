// Cells, and boxes of them. x runs from the stage to the back, y across the hall and z upward.
part proofs/space

pub data Cell { x: Int, y: Int, z: Int }

// The positions from `start` up to `end`, which isn't included.
pub data Span { start: Int, end: Int }

pub fn Span.size(self) -> Int { @end - @start }
pub fn Span.has(self, position: Int) -> Bool { @start <= position < @end }

// The part of `limits` that's in this span, or no further than `margin` from it.
pub fn Span.grown(self, margin: Int, limits: Span) -> Span {
  Span { start: max(@start - margin, limits.start), end: min(@end + margin, limits.end) }
}

pub data Region { x: Span, y: Span, z: Span }

pub fn Region.of_size(x: Int, y: Int, z: Int) -> Region {
  Region {
    x: Span { start: 0, end: x },
    y: Span { start: 0, end: y },
    z: Span { start: 0, end: z },
  }
}

pub fn Region.volume(self) -> Int { @x.size() * @y.size() * @z.size() }

// This is beyond any machine's memory, and keeps indexes far from overflow.
pub const max_cells = 1 << 40

// Whether it can be a whole hall.
pub fn Region.is_grid(self) -> Bool {
  @x.start == 0
    and @y.start == 0
    and @z.start == 0
    and 0 < @x.end <= max_cells
    and 0 < @y.end <= max_cells
    and 0 < @z.end <= max_cells
    and i128(@x.end) * i128(@y.end) * i128(@z.end) <= max_cells
}

pub fn Region.has(self, cell: Cell) -> Bool { @x.has(cell.x) and @y.has(cell.y) and @z.has(cell.z) }

// Where a cell is in a list of the region's cells, in which x changes fastest and z slowest.
pub fn Region.index_of(self, cell: Cell) -> Int {
  claim result == @index(cell.x, cell.y, cell.z)

  ((cell.z - @z.start) * @y.size() + (cell.y - @y.start)) * @x.size() + (cell.x - @x.start)
}

test "cells are listed with x changing fastest" {
  region = Region { ..Region.of_size(0, 3, 4), x: Span { start: 5, end: 7 } }
  expect region.volume() == 24
  expect region.index_of(Cell { x: 6, y: 0, z: 0 }) == 1
  expect region.index_of(Cell { x: 5, y: 1, z: 0 }) == 2
  expect region.index_of(Cell { x: 6, y: 2, z: 3 }) == 23
  expect not region.has(Cell { x: 7, y: 0, z: 0 })
}
