// What a path of air is, why the flood finds just the cells that have one, and why boxes can stand
// in for cells.
part of air

spec fn shares_face(a: Cell, b: Cell) -> Bool { distance(a, b) == 1 }

spec fn distance(a: Cell, b: Cell) -> Int {
  (a.x - b.x).abs() + (a.y - b.y).abs() + (a.z - b.z).abs()
}

spec fn is_clear(solids: [Region], cell: Cell) -> Bool {
  every solid in solids { not solid.has(cell) }
}

spec fn Maze.is_air(self, cell: Cell) -> Bool { @whole.has(cell) and is_clear(@solids, cell) }

// Whether it takes no more than `moves` to get there from the start.
spec fn Maze.is_within(self, cell: Cell, moves: Int) -> Bool {
  decreases moves

  if not @is_air(cell) { return false }
  if cell == @start { return true }
  if moves <= 0 { return false }
  any last: Cell { shares_face(last, cell) and @is_within(last, moves - 1) }
}

spec data Moves { count: Int }

spec fn Maze.has_path(self, cell: Cell) -> Bool {
  opaque

  claim if result { @is_air(cell) }

  any moves: Moves { @is_within(cell, moves.count) }
}

spec fn maze_of(room: Hall) -> Maze {
  Maze { whole: room.region, solids: room.blocks.map(block => block.region), start: room.source }
}

spec fn has_path(room: Hall, cell: Cell) -> Bool { maze_of(room).has_path(cell) }

pub spec fn reaches_every_seat(room: Hall) -> Bool {
  every seat in room.seats { has_path(room, seat.cell) }
}

proof fn is_a_path(maze: Maze, cell: Cell, moves: Moves) {
  require maze.is_within(cell, moves.count)
  claim maze.has_path(cell)
}

proof fn path_goes_on(maze: Maze, last: Cell, cell: Cell) {
  require maze.has_path(last), shares_face(last, cell), maze.is_air(cell)
  claim maze.has_path(cell)

  prove every moves: Moves {
    if maze.is_within(last, moves.count) { maze.has_path(cell) }
  } by {
    prove maze.is_within(last, max(moves.count, 0))
    is_a_path(maze, cell, Moves { count: max(moves.count, 0) + 1 })
  }
}

// Whether none of its faces is outside `whole`.
spec fn is_inside(part: Region, whole: Region) -> Bool {
  whole.x.start <= part.x.start
    and part.x.end <= whole.x.end
    and whole.y.start <= part.y.start
    and part.y.end <= whole.y.end
    and whole.z.start <= part.z.start
    and part.z.end <= whole.z.end
}

spec fn slot(whole: Region, cell: Cell) -> Int { whole.index(cell.x, cell.y, cell.z) }

spec fn Maze.mark(self, marks: [Mark], cell: Cell) -> Mark {
  opaque

  if @whole.has(cell) { marks.get(slot(@whole, cell)) else Mark.solid } else { Mark.solid }
}

proof fn row_has_own_marks(whole: Region, xs: Span, y: Int, z: Int) {
  require whole.x.start <= xs.start, xs.end <= whole.x.end, whole.y.has(y), whole.z.has(z)

  spec first = whole.index(xs.start, y, z)
  claim every cell: Cell {
    if whole.has(cell) {
      (first <= slot(whole, cell) < first + xs.end - xs.start)
        == (xs.has(cell.x) and cell.y == y and cell.z == z)
    }
  } by {
    space.index_finds_cell(whole, cell.x, cell.y, cell.z)
  }
}

// Whether the solid's rows before this one have been marked, and nothing else has changed.
spec fn Maze.has_filled(self, was: [Mark], marks: [Mark], solid: Region, y: Int, z: Int) -> Bool {
  every cell: Cell {
    is_done = solid.has(cell) and (cell.z < z or (cell.z == z and cell.y < y))
    @mark(marks, cell) == if is_done { Mark.solid } else { @mark(was, cell) }
  }
}

spec fn Run.has(self, cell: Cell) -> Bool { @x.has(cell.x) and cell.y == @y and cell.z == @z }

spec fn Run.nearest(self, cell: Cell) -> Cell {
  Cell { x: max(@x.start, min(cell.x, @x.end - 1)), y: @y, z: @z }
}

spec fn Run.touches(self, cell: Cell) -> Bool { distance(@nearest(cell), cell) <= 1 }

spec fn is_among(runs: [Run], cell: Cell) -> Bool {
  any run in runs { run.has(cell) }
}

spec fn Maze.has_paths(self, run: Run) -> Bool {
  run.x.start < run.x.end and every cell: Cell { not run.has(cell) or @has_path(cell) }
}

// Whether this run has been marked, and nothing else has changed.
spec fn Maze.has_reached(self, was: [Mark], marks: [Mark], run: Run) -> Bool {
  every cell: Cell {
    @mark(marks, cell) == if run.has(cell) { Mark.reached } else { @mark(was, cell) }
  }
}

// Whether the run has no air left to reach before `x`.
spec fn Maze.is_done_before(self, marks: [Mark], run: Run, x: Int) -> Bool {
  every cell: Cell {
    not run.has(cell) or cell.x >= x or @mark(marks, cell) is not :air
  }
}

// Whether no mark is wrong, though some air may not have been reached yet.
spec fn Maze.is_sound(self, marks: [Mark]) -> Bool {
  marks.size == @whole.cell_count() and every cell: Cell {
    (@mark(marks, cell) is not :solid) == @is_air(cell)
      and (@mark(marks, cell) is not :reached or @has_path(cell))
  }
}

spec fn Maze.is_explored(self, marks: [Mark], cell: Cell) -> Bool {
  every next: Cell {
    not shares_face(cell, next) or @mark(marks, next) is not :air
  }
}

// Whether the only change is that some cells of `found` have been reached.
spec fn Maze.has_spread(self, was: [Mark], marks: [Mark], found: [Run]) -> Bool {
  every cell: Cell {
    @mark(marks, cell) == @mark(was, cell)
      or (@mark(marks, cell) is :reached and is_among(found, cell))
  }
}

// Whether the flood has started, and can only go on from these cells.
spec fn Maze.is_edge(self, marks: [Mark], edge: [Run]) -> Bool {
  @mark(marks, @start) is :reached and every cell: Cell {
    @mark(marks, cell) is not :reached or is_among(edge, cell) or @is_explored(marks, cell)
  }
}

proof fn edge_moves_on(maze: Maze, was: [Mark], marks: [Mark], edge: [Run], found: [Run]) {
  require maze.is_edge(was, edge), maze.has_spread(was, marks, found)
  require every run in edge {
    every next: Cell { not run.touches(next) or maze.mark(marks, next) is not :air }
  }

  claim maze.is_edge(marks, found)
}

proof fn is_reached(maze: Maze, marks: [Mark], edge: [Run], cell: Cell, moves: Int) {
  require maze.is_sound(marks),
    maze.is_edge(marks, edge),
    edge.is_empty(),
    maze.is_within(cell, moves)
  decreases moves
  claim maze.mark(marks, cell) is :reached

  if moves > 0 {
    prove every last: Cell {
      if shares_face(last, cell) and maze.is_within(last, moves - 1) {
        maze.mark(marks, cell) is :reached
      }
    } by {
      is_reached(maze, marks, edge, last, moves - 1)
    }
  }
}

proof fn all_are_reached(maze: Maze, marks: [Mark], edge: [Run]) {
  require maze.is_sound(marks), maze.is_edge(marks, edge), edge.is_empty()
  claim every cell: Cell {
    if maze.has_path(cell) { maze.mark(marks, cell) is :reached }
  } by {
    prove every moves: Moves {
      if maze.is_within(cell, moves.count) { maze.mark(marks, cell) is :reached }
    } by {
      is_reached(maze, marks, edge, cell, moves.count)
    }
  }
}

spec fn layer(layers: [Int], at: Int) -> Int { layers.get(at) else 0 }

spec fn is_cut_at(layers: [Int], at: Int) -> Bool {
  0 <= at < layers.size and (at == 0 or layers[at - 1] < layers[at])
}

spec fn is_cut_around(layers: [Int], span: Span) -> Bool {
  is_cut_at(layers, span.start) and is_cut_at(layers, span.end)
}

spec fn are_layers(layers: [Int], length: Int) -> Bool {
  layers.size == length + 1
    and is_cut_at(layers, length)
    and layers[0] == 0
    and (every at in 1..layers.size { layers[at] <= layers[at - 1] + 1 })
    and every j in 0..layers.size {
      every i in 0..j { layers[i] <= layers[j] }
    }
}

spec fn Boxes.are_of(self, maze: Maze) -> Bool {
  maze.whole.x.start == 0
    and maze.whole.y.start == 0
    and maze.whole.z.start == 0
    and are_layers(@x, maze.whole.x.end)
    and are_layers(@y, maze.whole.y.end)
    and are_layers(@z, maze.whole.z.end)
    and every solid in maze.solids {
      is_cut_around(@x, solid.x) and is_cut_around(@y, solid.y) and is_cut_around(@z, solid.z)
    }
}

spec fn Boxes.box_of(self, cell: Cell) -> Cell {
  Cell { x: layer(@x, cell.x), y: layer(@y, cell.y), z: layer(@z, cell.z) }
}

spec fn Boxes.boxes_of(self, region: Region) -> Region {
  Region {
    x: Span { start: layer(@x, region.x.start), end: layer(@x, region.x.end) },
    y: Span { start: layer(@y, region.y.start), end: layer(@y, region.y.end) },
    z: Span { start: layer(@z, region.z.start), end: layer(@z, region.z.end) },
  }
}

// Whether they turn the one maze into the other.
spec fn Boxes.turn(self, fine: Maze, coarse: Maze) -> Bool {
  @are_of(fine)
    and coarse.whole == @boxes_of(fine.whole)
    and coarse.start == @box_of(fine.start)
    and coarse.solids.size == fine.solids.size
    and every at in 0..fine.solids.size { coarse.solids[at] == @boxes_of(fine.solids[at]) }
}

// Each move of a path stays in its box, or goes to the next.
proof fn box_has_path(boxes: Boxes, fine: Maze, coarse: Maze, cell: Cell, moves: Int) {
  require boxes.turn(fine, coarse), fine.is_within(cell, moves)
  decreases moves
  claim coarse.has_path(boxes.box_of(cell))

  box = boxes.box_of(cell)
  if cell != fine.start {
    prove every last: Cell {
      if shares_face(last, cell) and fine.is_within(last, moves - 1) { coarse.has_path(box) }
    } by {
      box_has_path(boxes, fine, coarse, last, moves - 1)
      if boxes.box_of(last) != box { path_goes_on(coarse, boxes.box_of(last), box) }
    }
  }
}

spec fn step_toward(cell: Cell, goal: Cell) -> Cell {
  if goal.x < cell.x { return Cell { ..cell, x: cell.x - 1 } }
  if goal.x > cell.x { return Cell { ..cell, x: cell.x + 1 } }
  if goal.y < cell.y { return Cell { ..cell, y: cell.y - 1 } }
  if goal.y > cell.y { return Cell { ..cell, y: cell.y + 1 } }
  if goal.z < cell.z { return Cell { ..cell, z: cell.z - 1 } }
  if goal.z > cell.z { return Cell { ..cell, z: cell.z + 1 } }
  cell
}

// A path to one cell of a box goes on to all of them.
proof fn path_fills_box(boxes: Boxes, fine: Maze, coarse: Maze, from: Cell, cell: Cell) {
  require boxes.turn(fine, coarse), fine.has_path(from), fine.whole.has(cell)
  require boxes.box_of(from) == boxes.box_of(cell)
  decreases distance(from, cell)
  claim fine.has_path(cell)

  if cell != from {
    last = step_toward(cell, from)
    path_fills_box(boxes, fine, coarse, from, last)
    path_goes_on(fine, last, cell)
  }
}

// Where a layer starts.
spec fn first_in(layers: [Int], number: Int) -> Int {
  layers.find_where(each => each >= number) else 0
}

proof fn layer_has_a_start(layers: [Int], length: Int, number: Int) {
  require are_layers(layers, length), 0 <= number < layers[length]

  spec at = first_in(layers, number)
  claim 0 <= at < length, layers[at] == number
  claim if number > 0 { at > 0 and layers[at - 1] == number - 1 }
}

// The position in one layer that's next to a later one, or else its first.
spec fn facing(layers: [Int], number: Int, other: Int) -> Int {
  if other > number { first_in(layers, other) - 1 } else { first_in(layers, number) }
}

// A cell of `box` that touches `other`.
spec fn Boxes.doorway(self, box: Cell, other: Cell) -> Cell {
  opaque

  Cell {
    x: facing(@x, box.x, other.x),
    y: facing(@y, box.y, other.y),
    z: facing(@z, box.z, other.z),
  }
}

proof fn doorways_meet(boxes: Boxes, fine: Maze, a: Cell, b: Cell) {
  require boxes.are_of(fine), shares_face(a, b)
  require boxes.boxes_of(fine.whole).has(a), boxes.boxes_of(fine.whole).has(b)

  spec exit = boxes.doorway(a, b)
  spec entry = boxes.doorway(b, a)
  claim fine.whole.has(exit), fine.whole.has(entry), shares_face(exit, entry)
  claim boxes.box_of(exit) == a, boxes.box_of(entry) == b

  layer_has_a_start(boxes.x, fine.whole.x.end, max(a.x, b.x))
  layer_has_a_start(boxes.y, fine.whole.y.end, max(a.y, b.y))
  layer_has_a_start(boxes.z, fine.whole.z.end, max(a.z, b.z))
}

// A path of boxes crosses each one, from a doorway to the next.
proof fn cell_has_path(boxes: Boxes, fine: Maze, coarse: Maze, cell: Cell, moves: Int) {
  require boxes.turn(fine, coarse), fine.is_air(fine.start), fine.whole.has(cell)
  require coarse.is_within(boxes.box_of(cell), moves)
  decreases moves
  claim fine.has_path(cell)

  box = boxes.box_of(cell)
  if box == coarse.start {
    path_fills_box(boxes, fine, coarse, fine.start, cell)
  } else {
    prove every last: Cell {
      if shares_face(last, box) and coarse.is_within(last, moves - 1) { fine.has_path(cell) }
    } by {
      (exit, entry) = (boxes.doorway(last, box), boxes.doorway(box, last))
      doorways_meet(boxes, fine, last, box)
      cell_has_path(boxes, fine, coarse, exit, moves - 1)
      path_goes_on(fine, exit, entry)

      // From the doorway, it stays inside the last box.
      path_fills_box(boxes, fine, coarse, entry, cell)
    }
  }
}

proof fn paths_are_alike(boxes: Boxes, fine: Maze, coarse: Maze, cell: Cell) {
  require boxes.turn(fine, coarse), fine.is_air(fine.start), fine.whole.has(cell)
  claim fine.has_path(cell) == coarse.has_path(boxes.box_of(cell))

  box = boxes.box_of(cell)
  prove every moves: Moves {
    if fine.is_within(cell, moves.count) { coarse.has_path(box) }
  } by {
    box_has_path(boxes, fine, coarse, cell, moves.count)
  }

  prove every moves: Moves {
    if coarse.is_within(box, moves.count) { fine.has_path(cell) }
  } by {
    cell_has_path(boxes, fine, coarse, cell, moves.count)
  }
}
