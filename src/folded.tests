import ./any_hall
import ./grid { Grid }
import ./hall_file

test "each cell has the plain grid's weights, and the padding is solid" (_run: u32) {
  room = any_hall.generate_wide()
  (plain, folded) = (Grid(room), FoldedGrid(room))
  for x in 0..room.region.x.end {
    for z, start in folded.row_starts_at(x) {
      for y in 0..room.region.y.end {
        (at, place) = (plain.row_start(y, z) + x, folded.place(y))
        expect folded.gain(x, y, z) == plain.gains[at]
        if start != solid_row {
          expect folded.weights[start + place.vector][place.lane] == plain.open_faces[at]
        }
      }

      for y in room.region.y.end..lanes * folded.row_size { expect folded.gain(x, y, z) == 0.0 }
    }
  }
}

test "an empty hall has nine kinds of row, besides the solid one" {
  folded = FoldedGrid(hall_file.parse("size 20 30 40\ncell 1\nsource 1 1 1\nseat A 2 2 2").hall)
  expect folded.weights.size == 10 * 2 * folded.row_size
}

test "a row is only solid if blocks fill all of it" {
  blocks = "block 0 0 0 2 2 1 0\nblock 1 2 0 2 3 2 0"
  folded =
    FoldedGrid(hall_file.parse("size 3 3 2\ncell 1\nsource 2 0 0\nseat A 2 0 0\n{blocks}").hall)
  expect folded.row_starts_at(0).map(start => start == solid_row) == [false, false]
  expect folded.row_starts_at(1).map(start => start == solid_row) == [true, false]
}

// A layout whose work is rows times blocks can't finish this within a test's limit.
test "both grids are quick to lay out, whichever side of the hall is curved" {
  axis = each(0, 1, 2)
  var text = "size 240 240 240\ncell 1\nsource 0 0 0\nseat A 1 1 1\n"
  for u in 0..240 {
    for v in 0..240 {
      var near: List<Int> = [u, v], far: List<Int> = [u + 1, v + 1]
      near.insert(axis, 239 - ((u - 120).pow(2) + (v - 120).pow(2)) / 4000)
      far.insert(axis, 240)
      text.add("block {(near + far).map(at => "{at}").join(" ")} 0.1\n")
    }
  }

  room = hall_file.parse(text).hall
  (plain, folded) = (Grid(room), FoldedGrid(room))
  for at in 0..240 {
    expect folded.gain(at, at, at) == plain.gains[plain.row_start(at, at) + at]
  }
}
