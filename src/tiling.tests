type Small = Int where 1 <= it <= 6

test "the cores cover each cell once" (length: [Small; 3], side: [Small; 3]) {
  region = Region.of_size(length[0], length[1], length[2])
  tiling = Tiling(region, TileSize { x: side[0], y: side[1], z: side[2] })
  var visits = List.filled(region.volume(), 0)
  for tile in 0..tiling.count() {
    core = tiling.core(tile)
    for z in core.z.start..core.z.end {
      for y in core.y.start..core.y.end {
        for x in core.x.start..core.x.end {
          expect tiling.owner(Cell { x, y, z }) == tile
          visits[region.index_of(Cell { x, y, z })] += 1
        }
      }
    }
  }

  expect visits.all(count => count == 1)
}

test "a span touches just the pieces that it overlaps" {
  cuts = Cuts { length: 10, side: 4 }
  expect cuts.touching(Span { start: 4, end: 8 }) == Span { start: 1, end: 2 }
  expect cuts.touching(Span { start: 3, end: 9 }) == Span { start: 0, end: 3 }
}

test "a halo stops at the edge of the grid" {
  expect valid_region(Region.of_size(2, 2, 2), 3, Region.of_size(9, 4, 2))
    == Region.of_size(5, 4, 2)
}
