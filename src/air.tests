import ./any_maze
import ./hall { Seat }
import ./hall_file

fn is_sealed(size: Str, seat: Str, blocks: [Text]) -> Bool {
  lines = blocks.map(corners => "block {corners} 0\n").join("")
  room = hall_file.parse("size {size}\ncell 1\nsource 0 0 0\nseat A {seat}\n{lines}").hall
  find_sealed_seat(room) is not none
}

test "air that only touches at an edge or a corner isn't joined" {
  expect not is_sealed("2 2 1", "1 1 0", ["1 0 0 2 1 1"])
  expect is_sealed("2 2 1", "1 1 0", ["1 0 0 2 1 1", "0 1 0 1 2 1"])
  expect is_sealed("2 2 2", "1 1 1", ["1 0 0 2 1 2", "0 1 0 2 2 1", "0 0 1 1 2 2"])
}

test "a seat in the source's cell isn't sealed, even if that's the only air" {
  expect not is_sealed("1 1 1", "0 0 0", [])
  expect not is_sealed("3 1 1", "0 0 0", ["1 0 0 3 1 1"])
}

test "just the cells that the model reaches have a path" (_run: u32) {
  var room = hall_file.parse(any_maze.describe()).hall
  reachable = any_maze.reachable_cells(room)
  expect find_sealed_seat(room) == room.seats.find_where(seat => not reachable.has(seat.cell))

  room.seats = reachable.keys().map(cell => Seat { name: "A", cell, line: 1 })
  expect find_sealed_seat(room) is none
}

test "one open cell is found among a trillion" {
  (size, seat) = ("10000 10000 10000", "9999 0 0")
  partition: List<Text> = ["5000 0 0 5001 9999 10000", "5000 9999 1 5001 10000 10000"]
  expect not is_sealed(size, seat, partition)
  expect is_sealed(size, seat, partition + ["5001 9999 0 5002 10000 1"])
}
