// Cuts the grid into tiles. Each cell is in the *core* of exactly one tile, which is its owner.
part proofs/tiling

import ./space { Cell, Region, Span }

pub type Side = Int where 1 <= it <= 1 << 40

// One axis of the grid, cut into pieces of `side` cells. The last piece may be shorter.
pub data Cuts { length: Side, side: Side }

pub fn Cuts.count(self) -> Int { @length.ceil_div(@side) }

pub fn Cuts.piece(self, index: Int) -> Span {
  Span { start: index * @side, end: min((index + 1) * @side, @length) }
}

// The indexes of the pieces that share a cell with `span`.
pub fn Cuts.touching(self, span: Span) -> Span {
  Span { start: span.start / @side, end: span.end.ceil_div(@side) }
}

pub data TileSize { x: Side, y: Side, z: Side }

pub TileSize is Shown {
  fn text(self) -> Text { "{@x}x{@y}x{@z}" }
}

pub TileSize is FromText {
  misfit = "must be three counts of cells, as in 160x48x32"

  fn read(text: Str) -> TileSize? {
    [x, y, z] = text.split('x').list() else return none
    TileSize { x: try read_side(x), y: try read_side(y), z: try read_side(z) }
  }
}

fn read_side(digits: Str) -> Side? { Side.of(try digits.parse_digits(10)) }

pub data Tiling { x: Cuts, y: Cuts, z: Cuts }

pub fn Tiling.new(region: Region, size: TileSize) -> Tiling {
  Tiling {
    x: Cuts { length: region.x.end, side: size.x },
    y: Cuts { length: region.y.end, side: size.y },
    z: Cuts { length: region.z.end, side: size.z },
  }
}

pub fn Tiling.count(self) -> Int { @x.count() * @y.count() * @z.count() }

// The number of the tile that's made of these pieces.
pub fn Tiling.tile_at(self, x: Int, y: Int, z: Int) -> Int { (z * @y.count() + y) * @x.count() + x }

pub fn Tiling.core(self, tile: Int) -> Region {
  claim if tile >= 0 { @is_core(tile, result) }

  row = tile / @x.count()
  Region {
    x: @x.piece(tile % @x.count()),
    y: @y.piece(row % @y.count()),
    z: @z.piece(row / @y.count()),
  }
}

pub fn Tiling.owner(self, cell: Cell) -> Int {
  require 0 <= cell.x < @x.length, 0 <= cell.y < @y.length, 0 <= cell.z < @z.length
  claim 0 <= result < @count()
  claim every tile in 0..@count() { @core(tile).has(cell) == (tile == result) }

  @tile_at(cell.x / @x.side, cell.y / @y.side, cell.z / @z.side)
}

// The cells that a tile has to get right when it has `steps_left` steps to go. That's its core and
// a halo, which loses a cell on each side with each step.
pub fn valid_region(core: Region, steps_left: Int, grid: Region) -> Region {
  Region {
    x: core.x.grown(steps_left, grid.x),
    y: core.y.grown(steps_left, grid.y),
    z: core.z.grown(steps_left, grid.z),
  }
}
