// Regions and their indexes, in exact arithmetic.
part of space

pub spec data Point { x: Int, y: Int, z: Int }

pub spec fn Region.contains(self, x: Int, y: Int, z: Int) -> Bool {
  @x.start <= x < @x.end and @y.start <= y < @y.end and @z.start <= z < @z.end
}

pub spec fn Region.cell_count(self) -> Int {
  (@x.end - @x.start) * (@y.end - @y.start) * (@z.end - @z.start)
}

pub spec fn Region.index(self, x: Int, y: Int, z: Int) -> Int {
  ((z - @z.start) * (@y.end - @y.start) + (y - @y.start)) * (@x.end - @x.start) + (x - @x.start)
}

// The cell that has this index.
pub spec fn Region.cell_at(self, index: Int) -> Point {
  opaque

  (length, width) = (max(@x.end - @x.start, 1), max(@y.end - @y.start, 1))
  Point {
    x: @x.start + index % length,
    y: @y.start + index / length % width,
    z: @z.start + index / length / width,
  }
}

pub proof fn index_finds_cell(region: Region, x: Int, y: Int, z: Int) {
  require region.contains(x, y, z)

  spec index = region.index(x, y, z)
  claim 0 <= index < region.cell_count(), region.cell_at(index) == Point { x, y, z }

  (length, width) = (region.x.end - region.x.start, region.y.end - region.y.start)
  row = (z - region.z.start) * width + (y - region.y.start)
  prove index / length == row and index % length == x - region.x.start
  prove row / width == z - region.z.start and row % width == y - region.y.start
}

pub proof fn cell_finds_index(region: Region, index: Int) {
  require 0 <= index < region.cell_count(),
    region.x.start < region.x.end,
    region.y.start < region.y.end

  spec cell = region.cell_at(index)
  claim region.contains(cell.x, cell.y, cell.z), region.index(cell.x, cell.y, cell.z) == index

  (length, width) = (region.x.end - region.x.start, region.y.end - region.y.start)
  prove index / length < width * (region.z.end - region.z.start)
}

// The cells of part of a row have consecutive indexes, and no other cell has one of those.
pub proof fn row_is_contiguous(region: Region, xs: Span, y: Int, z: Int) {
  require region.contains(xs.start, y, z), xs.start < xs.end <= region.x.end

  spec first = region.index(xs.start, y, z)
  claim every index in 0..region.cell_count() {
    cell = region.cell_at(index)
    if first <= index < first + xs.end - xs.start {
      cell == Point { x: xs.start + index - first, y, z }
    } else {
      not (cell.y == y and cell.z == z and xs.start <= cell.x < xs.end)
    }
  } by {
    if first <= index < first + xs.end - xs.start {
      index_finds_cell(region, xs.start + index - first, y, z)
    }
  }
}

// Whether it has at least one cell, and none outside `whole`.
pub spec fn Region.is_part_of(self, whole: Region) -> Bool {
  whole.x.start <= @x.start < @x.end <= whole.x.end
    and whole.y.start <= @y.start < @y.end <= whole.y.end
    and whole.z.start <= @z.start < @z.end <= whole.z.end
}

pub proof fn cells_are_inside(region: Region) {
  require region.x.start < region.x.end, region.y.start < region.y.end
  claim every index in 0..region.cell_count() {
    cell = region.cell_at(index)
    region.contains(cell.x, cell.y, cell.z)
  } by {
    cell_finds_index(region, index)
  }
}
