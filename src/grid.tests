import ./any_hall
import ./hall { Wall }
import ./hall_file
import ./space { Cell }

// The model: what one cell is made of, or none for air.
fn material(room: Hall, cell: Cell) -> Absorption? {
  if cell.x < 0 { return room.walls[Int(Wall.front)] }
  if cell.x >= room.region.x.end { return room.walls[Int(Wall.back)] }
  if cell.y < 0 { return room.walls[Int(Wall.left)] }
  if cell.y >= room.region.y.end { return room.walls[Int(Wall.right)] }
  if cell.z < 0 { return room.walls[Int(Wall.floor)] }
  if cell.z >= room.region.z.end { return room.walls[Int(Wall.ceiling)] }
  room.blocks.last_where(block => block.region.has(cell))?.absorption
}

fn check_cell(room: Hall, grid: Grid, cell: Cell) {
  at = grid.row_start(cell.y, cell.z) + cell.x
  if material(room, cell) is not none {
    expect grid.gains[at] == 0.0
    return
  }

  var open_faces = 6, total = 2.0 * air_loss
  for (x, y, z) in [(-1, 0, 0), (1, 0, 0), (0, -1, 0), (0, 1, 0), (0, 0, -1), (0, 0, 1)] {
    absorption = material(room, Cell { x: cell.x + x, y: cell.y + y, z: cell.z + z }) else continue
    open_faces -= 1
    total += absorption / (1.0 + (1.0 - absorption).sqrt()).powi(2)
  }

  courant = 343.0 / room.scale.cell_meters() / F64(room.scale.rate)
  expect grid.open_faces[at] == F32(open_faces) + leak
  expect F64(grid.gains[at]).is_near(2.0 / (2.0 + courant * total), 0.000001)
  expect 0.0 < grid.gains[at] <= 1.0  // A gain above 1 would add energy.
}

test "shared rows give each cell what its own neighbors call for" (_run: u32) {
  room = any_hall.generate()
  grid = Grid(room)
  for z in 0..room.region.z.end {
    for y in 0..room.region.y.end {
      for x in 0..room.region.x.end.round_up(lanes) { check_cell(room, grid, Cell { x, y, z }) }
    }
  }
}

test "an empty hall has nine kinds of row" {
  grid = Grid(hall_file.parse("size 20 30 40\ncell 1\nsource 1 1 1\nseat A 2 2 2").hall)
  expect grid.gains.size == 9 * 32
}

// That wave changes sign from each cell to the next, and it grows if this product reaches 4.
test "the leak leaves the shortest wave stable, even at the very limit" {
  text = "size 0.002 0.002 0.002\ncell 0.001\nspeed 10.864\nrate 18817\nsource 0 0 0\nseat A 0 0 0"
  expect F64(Grid(hall_file.parse(text).hall).coupling) * (12.0 + F64(leak)) < 4.0
}

test "a curved ceiling of many blocks is quick to lay out" {
  var text = "size 200 300 200\ncell 1\nsource 0 0 0\nseat A 1 1 1\n"
  for x in 0..200 {
    for y in 0..300 {
      z = 199 - ((x - 100).pow(2) + (y - 150).pow(2)) / 2000
      text.add("block {x} {y} {z} {x + 1} {y + 1} 200 0.1\n")
    }
  }

  room = hall_file.parse(text).hall
  grid = Grid(room)
  for z in 180..200 { check_cell(room, grid, Cell { x: 7, y: 31, z }) }
}
