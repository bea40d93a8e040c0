// The descriptions, and pieces of them, that the tests of several subjects use.
import /src/hall { Wall }

pub const small_hall = """
  size 4 2 1.5
  cell 0.25
  wall back 0.3
  source 1 1 0.75
  seat near 1.5 1 0.75
  seat far 3.9 0.2 0.2

  """

pub const one_seat_hall = """
  size 4 3 2.5
  cell 0.25
  source 1 1 1
  seat a 3 2 1.25
  wall floor 0.4
  wall back 0.3

  """

// It has no seats yet.
pub const open_hall = "size 10 6 4\ncell 0.25\nsource 2 3 2\n"

pub const balcony_hall = """
  size 24 10 7
  cell 0.5
  pulse 60
  source 3 4 2
  wall front 0.3
  wall back 0.05
  wall left 0.5
  wall right 0.5
  wall floor 0.3
  wall ceiling 0.5
  block 19 0 3.5 24 10 4 0.3
  seat front 7 5 1
  seat middle 13 3 1
  seat under 21 6 1
  seat balcony 21 5 5

  """

pub const short_balcony_hall = """
  size 18 9 6
  cell 0.5
  pulse 60
  source 3 4 2
  wall front 0.3
  wall back 0.1
  wall left 0.5
  wall right 0.4
  wall floor 0.3
  wall ceiling 0.5
  block 14 0 3 18 9 3.5 0.3
  seat front 6 5 1
  seat middle 11 3 1
  seat under 16 6 1
  seat balcony 16 5 4.5

  """

// Lines for `count` more seats, all in one place.
pub fn seats_at(place: Str, count: Size) -> Text {
  List.filled_by(count, n => "seat s{n} {place}\n").join("")
}

pub fn walls_that_absorb(share: Str) -> Text {
  Wall.all.map(wall => "wall {wall.name} {share}\n").join("")
}
