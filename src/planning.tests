test "the sample hall gets a tile for each of four threads" {
  expect choose_tile(Region.of_size(160, 96, 68), 12, 4) == TileSize { x: 160, y: 48, z: 34 }
  expect choose_tile(Region.of_size(160, 96, 68), 12, 1) == TileSize { x: 160, y: 48, z: 68 }
}

type Length = Int where 1 <= it <= 10_000
type Few = Int where 1 <= it <= 12

test "a chosen tile is small, and starts on a vector" (
  size: [Length; 3],
  depth: Depth,
  threads: Few,
) {
  tile = choose_tile(Region.of_size(size[0], size[1], size[2]), depth, threads)
  expect tile.x % lanes == 0 and tile.x <= longest_tile and tile.y <= widest_tile
}
