// Finds the seats that have no path of air to the source.
//
// It cuts the hall along every face of every block, which leaves boxes that are all air or all
// solid, and searches those. So a finer grid makes no more boxes to search.
part proofs/air

import ./hall { Hall }
import ./space { Cell, Region, Span }

// A hall's shape: the cells of `whole` are air, except for those in `solids`.
data Maze { whole: Region, solids: List<Region>, start: Cell }

type Mark = air | solid | reached

// A mark for each cell, in the order of `Region.index_of`.
fn Maze.mark_solids(self) -> List<Mark> {
  proved require @whole.has(@start), every solid in @solids { is_inside(solid, @whole) }
  claim result.size == @whole.cell_count()
  claim every cell: Cell {
    if @whole.has(cell) {
      @mark(result, cell) == if @is_air(cell) { Mark.air } else { Mark.solid }
    }
  }

  var marks = List.filled(@whole.volume(), Mark.air)
  for done, solid in @solids {
    invariant every cell: Cell {
      if @whole.has(cell) {
        @mark(marks, cell) == if is_clear(@solids[..done], cell) { Mark.air } else { Mark.solid }
      }
    }

    @mark_solid(edit marks, solid)
  }

  marks
}

fn Maze.mark_solid(self, edit marks: [Mark], solid: Region) {
  proved require is_inside(solid, @whole), marks.size == @whole.cell_count()
  claim @has_filled(old marks, marks, solid, solid.y.start, solid.z.end)

  for z in solid.z.start..solid.z.end {
    for y in solid.y.start..solid.y.end {
      invariant @has_filled(old marks, marks, solid, y, z)

      first = @whole.index_of(Cell { x: solid.x.start, y, z })
      marks[first..first + solid.x.size()].fill(:solid)
      proof row_has_own_marks(@whole, solid.x, y, z)
    }
  }
}

fn Maze.is_unreached(self, marks: [Mark], cell: Cell) -> Bool {
  claim result == (@mark(marks, cell) is :air)

  @whole.has(cell) and marks[@whole.index_of(cell)] is :air
}

// Part of a row. The flood takes a whole run at a time, since its marks are together in memory.
data Run { x: Span, y: Int, z: Int }

// The cells that are in it, or share a face with one that is.
fn Run.neighbors(self) -> [Run; 5] {
  proved require @x.start < @x.end
  claim every next: Cell {
    @touches(next) == any at in 0..5 { result[at].has(next) }
  }

  [
    Run { ..self, x: Span { start: @x.start - 1, end: @x.end + 1 } },
    Run { ..self, y: @y - 1 },
    Run { ..self, y: @y + 1 },
    Run { ..self, z: @z - 1 },
    Run { ..self, z: @z + 1 },
  ]
}

// Marks this cell as reached, with the air on both sides of it in its row.
fn Maze.reach_run(self, edit marks: [Mark], cell: Cell) -> Run {
  proved require @is_sound(marks), @has_path(cell)
  claim result.has(cell), @has_paths(result), @has_reached(old marks, marks, result)

  var run = Run { x: Span { start: cell.x, end: cell.x + 1 }, y: cell.y, z: cell.z }
  while @is_unreached(marks, Cell { ..cell, x: run.x.start - 1 }) {
    proof path_goes_on(self, Cell { ..cell, x: run.x.start }, Cell { ..cell, x: run.x.start - 1 })
    run.x.start -= 1
  }

  while @is_unreached(marks, Cell { ..cell, x: run.x.end }) {
    invariant run.has(cell),
      @has_paths(run),
      @whole.x.start <= run.x.start,
      run.x.end <= @whole.x.end

    proof path_goes_on(self, Cell { ..cell, x: run.x.end - 1 }, Cell { ..cell, x: run.x.end })
    run.x.end += 1
  }

  first = @whole.index_of(Cell { ..cell, x: run.x.start })
  marks[first..first + run.x.size()].fill(:reached)
  proof row_has_own_marks(@whole, run.x, run.y, run.z)
  run
}

// Marks the runs of air that touch this one as reached, and adds them to `found`.
fn Maze.spread(self, edit marks: [Mark], run: Run, edit found: List<Run>) {
  proved require @is_sound(marks), @has_paths(run), every each in found { @has_paths(each) }
  claim @is_sound(marks), every each in found { @has_paths(each) }
  claim @has_spread(old marks, marks, found), (old found).is_prefix_of(found)
  claim every next: Cell { not run.touches(next) or @mark(marks, next) is not :air }

  around = run.neighbors()
  for done, beside in around {
    for x in beside.x.start..beside.x.end {
      invariant @is_sound(marks), every each in found { @has_paths(each) }
      invariant @has_spread(old marks, marks, found), (old found).is_prefix_of(found)
      invariant every at in 0..done { @is_done_before(marks, around[at], around[at].x.end) }
      invariant @is_done_before(marks, beside, x)

      next = Cell { x, y: beside.y, z: beside.z }
      if @is_unreached(marks, next) {
        prove run.touches(next)
        proof if not run.has(next) { path_goes_on(self, run.nearest(next), next) }
        found.push(@reach_run(edit marks, next))
      }
    }
  }
}

// Marks all the air that's joined to the start. Taking the nearest first keeps the lists short.
fn Maze.flood(self) -> List<Mark> {
  proved require @is_air(@start), every solid in @solids { is_inside(solid, @whole) }
  claim result.size == @whole.cell_count()
  claim every cell: Cell { (@mark(result, cell) is :reached) == @has_path(cell) }

  var marks = @mark_solids()
  var edge: List<Run> = [@reach_run(edit marks, @start)]
  while not edge.is_empty() {
    invariant @is_sound(marks), every run in edge { @has_paths(run) }
    invariant @is_edge(marks, edge)  // So once the edge is empty, there's nowhere left to go.

    spec before = marks
    var found = List<Run>()
    for run in edge { @spread(edit marks, run, edit found) }

    proof edge_moves_on(self, before, marks, edge, found)
    edge = found
  }

  proof all_are_reached(self, marks, edge)
  marks
}

// Cuts one side of the hall at both ends of each span. Returns the number of the layer that each
// position is in, and last, how many layers there are.
fn number_layers(length: Int, spans: [Span]) -> List<Int> {
  claim are_layers(result, length), every span in spans { is_cut_around(result, span) }

  var is_cut = List.filled(length + 1, false)
  is_cut[length] = true
  for done, span in spans {
    invariant every each in spans[..done] {
      is_cut.get(each.start) == true and is_cut.get(each.end) == true
    }

    is_cut[span.start] = true
    is_cut[span.end] = true
  }

  var layers = List.filled(length + 1, 0)
  for at in 1..length + 1 {
    invariant every done in 1..at {
      layers[done] == layers[done - 1] + if is_cut[done] { 1 } else { 0 }
    }

    invariant every j in 0..at {
      every i in 0..j { layers[i] <= layers[j] }
    }

    layers[at] = layers[at - 1] + if is_cut[at] { 1 } else { 0 }
  }

  layers
}

// The boxes make a maze of their own, in which each is one cell.
type Boxes { x: List<Int>, y: List<Int>, z: List<Int> }

fn Boxes.new(maze: Maze) -> Boxes {
  proved require maze.whole.is_grid()
  claim result.are_of(maze)

  Boxes {
    x: number_layers(maze.whole.x.end, maze.solids.map(solid => solid.x)),
    y: number_layers(maze.whole.y.end, maze.solids.map(solid => solid.y)),
    z: number_layers(maze.whole.z.end, maze.solids.map(solid => solid.z)),
  }
}

fn Boxes.holding(self, cell: Cell) -> Cell {
  claim result == @box_of(cell)

  Cell { x: @x[cell.x], y: @y[cell.y], z: @z[cell.z] }
}

// `region` is the hall or one of its blocks.
fn Boxes.filling(self, region: Region) -> Region {
  claim result == @boxes_of(region)

  Region {
    x: Span { start: @x[region.x.start], end: @x[region.x.end] },
    y: Span { start: @y[region.y.start], end: @y[region.y.end] },
    z: Span { start: @z[region.z.start], end: @z[region.z.end] },
  }
}

fn Boxes.shrink(self, maze: Maze) -> Maze {
  proved require @are_of(maze)
  claim @turn(maze, result)

  Maze {
    whole: @filling(maze.whole),
    solids: maze.solids.map(solid => @filling(solid)),
    start: @holding(maze.start),
  }
}

// The position of the first seat that can't be reached from the source through air cells that share
// a face.
pub fn find_sealed_seat(room: Hall) -> Int? {
  claim if result is some(at) {
    0 <= at < room.seats.size and not has_path(room, room.seats[at].cell)
  }

  claim every at in 0..(result else room.seats.size) { has_path(room, room.seats[at].cell) }

  solids = room.blocks.map(block => block.region)
  fine = Maze { whole: room.region, solids, start: room.source }
  boxes = Boxes(fine)
  coarse = boxes.shrink(fine)
  marks = coarse.flood()
  prove every seat in room.seats {
    coarse.whole.has(boxes.box_of(seat.cell))
      and has_path(room, seat.cell) == (coarse.mark(marks, boxes.box_of(seat.cell)) is :reached)
  } by {
    paths_are_alike(boxes, fine, coarse, seat.cell)
  }

  room.seats.find_where(
    seat => marks[coarse.whole.index_of(boxes.holding(seat.cell))] is not :reached
  )
}
