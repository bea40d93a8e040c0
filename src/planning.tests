test "the sample hall gets a tile for each of four threads" {
  expect choose_tile(Region.of_size(160, 96, 68), 12, 4) == TileSize { x: 160, y: 48, z: 34 }
  expect choose_tile(Region.of_size(160, 96, 68), 12, 1) == TileSize { x: 160, y: 48, z: 68 }
}

type Length = Int where 1 <= it <= 10_000
type Few = Int where 1 <= it <= 12

test "a chosen tile is small, and starts on a vector" (
  size: [Length; 3],
  depth: Depth,
  threads: Few,
) {
  tile = choose_tile(Region.of_size(size[0], size[1], size[2]), depth, threads)
  expect tile.x % lanes == 0 and tile.x <= longest_tile and tile.y <= widest_tile
}

test "slabs are for halls that suit them, when no tile is given" {
  hall = Region.of_size(184, 112, 72)
  expect divide(hall, none, none, 4, 4) == :slabs(SlabPlan { slabs: 4, depth: 7, strip: 78 })
  expect divide(Region.of_size(40, 16, 8), none, none, 4, 4) is :slabs(SlabPlan { slabs: 1, .. })
  expect divide(Region.of_size(200, 8, 1), none, none, 4, 4) is :tiles(_)
  expect divide(hall, TileSize { x: 9, y: 9, z: 9 }, none, 4, 4) is :tiles(_)
  expect divide(hall, none, 100, 4, 4) is :tiles(_)
  expect divide(Region.of_size(9000, 1, 9000), none, none, 4, 4) is :tiles(_)
  expect divide(Region.of_size(2, 900, 9000), none, none, 4, 4) is :tiles(_)
  expect divide(Region.of_size(2, 9000, 9000), none, none, 4, 4) is :tiles(_)
  expect divide(Region.of_size(40, 6000, 12), none, none, 4, 4) is :tiles(_)

  // These would take more memory as slabs, for their padding and for their halos.
  expect divide(Region.of_size(9000, 900, 1), none, none, 4, 4) is :tiles(_)
  expect divide(Region.of_size(8, 900, 9000), none, none, 4, 4) is :tiles(_)
}

test "a slab is thick enough to give both of its neighbors their halos" (
  size: [Length; 3],
  depth: Few?,
  threads: Threads,
) {
  if divide(Region.of_size(size[0], size[1], size[2]), none, depth, threads, 64) is :slabs(plan) {
    expect plan.slabs <= min(threads, 64) and size[0] >= 2 * plan.depth * plan.slabs
    expect depth is none or depth == plan.depth
  }
}

test "more threads than cores don't cut the sample hall into slivers" {
  expect divide(Region.of_size(160, 96, 68), none, 50, 256, 4) is :tiles(plan)
    and plan.tile == TileSize { x: 160, y: 48, z: 34 }
}

test "threads beyond the cores don't change how the hall is cut" (
  size: [Length; 3],
  depth: Depth?,
  cores: Few,
  extra: Few,
) {
  hall = Region.of_size(size[0], size[1], size[2])
  found = divide(hall, none, depth, cores + extra, cores)
  match divide(hall, none, depth, cores, cores) {
    :tiles(expected) => { expect found is :tiles(plan) and plan.tile == expected.tile }
    expected => { expect found == expected }
  }
}
