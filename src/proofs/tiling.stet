// Tiles and their numbers, in exact arithmetic.
part of tiling

pub spec fn Cuts.pieces(self) -> Int { (@length + @side - 1) / @side }

pub spec fn Cuts.is_piece(self, index: Int, span: Span) -> Bool {
  span.start == index * @side and span.end == min(index * @side + @side, @length)
}

pub spec fn Tiling.tiles(self) -> Int { @x.pieces() * @y.pieces() * @z.pieces() }

pub spec fn Tiling.is_of(self, region: Region) -> Bool {
  @x.length == region.x.end and @y.length == region.y.end and @z.length == region.z.end
}

pub spec fn Tiling.number(self, column: Int, row: Int, level: Int) -> Int {
  (level * @y.pieces() + row) * @x.pieces() + column
}

pub spec fn Tiling.is_core(self, tile: Int, core: Region) -> Bool {
  opaque

  row = tile / @x.pieces()
  @x.is_piece(tile % @x.pieces(), core.x)
    and @y.is_piece(row % @y.pieces(), core.y)
    and @z.is_piece(row / @y.pieces(), core.z)
}

pub proof fn number_finds_pieces(tiling: Tiling, column: Int, row: Int, level: Int) {
  require 0 <= column < tiling.x.pieces(),
    0 <= row < tiling.y.pieces(),
    0 <= level < tiling.z.pieces()

  spec tile = tiling.number(column, row, level)
  claim 0 <= tile < tiling.tiles()
  claim every core: Region {
    if tiling.is_core(tile, core) {
      tiling.x.is_piece(column, core.x)
        and tiling.y.is_piece(row, core.y)
        and tiling.z.is_piece(level, core.z)
    }
  }
}

pub proof fn core_is_in_the_hall(tiling: Tiling, region: Region, tile: Int, core: Region) {
  require tiling.is_of(region),
    region.is_grid(),
    0 <= tile < tiling.tiles(),
    tiling.is_core(tile, core)
  claim core.is_part_of(region)
}

pub spec fn Tiling.owner_of(self, x: Int, y: Int, z: Int) -> Int {
  @number(x / @x.side, y / @y.side, z / @z.side)
}

pub proof fn owner_has_cell(tiling: Tiling, x: Int, y: Int, z: Int) {
  require 0 <= x < tiling.x.length, 0 <= y < tiling.y.length, 0 <= z < tiling.z.length
  claim 0 <= tiling.owner_of(x, y, z) < tiling.tiles()
  claim every core: Region {
    if tiling.is_core(tiling.owner_of(x, y, z), core) { core.contains(x, y, z) }
  }

  number_finds_pieces(tiling, x / tiling.x.side, y / tiling.y.side, z / tiling.z.side)
}
