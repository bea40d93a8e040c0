// Finds the seats that have no path of air to the source.
//
// It cuts the hall along every face of every block, which leaves boxes that are all air or all
// solid, and searches those. So a finer grid makes no more boxes to search.
import ./hall { Hall }
import ./space { Cell, Region, Span }

// Cuts one side of the hall at both ends of each span. Returns the number of the layer that each
// position is in, and last, how many layers there are.
fn number_layers(length: Int, spans: [Span]) -> List<Int> {
  var is_cut = List.filled(length + 1, false)
  is_cut[length] = true
  for span in spans {
    is_cut[span.start] = true
    is_cut[span.end] = true
  }

  var layers = List.filled(length + 1, 0)
  for at in 1..length + 1 {
    layers[at] = layers[at - 1] + if is_cut[at] { 1 } else { 0 }
  }

  layers
}

// The boxes make a grid of their own, in which each is one cell.
type Boxes { x: List<Int>, y: List<Int>, z: List<Int> }

fn Boxes.new(room: Hall) -> Boxes {
  Boxes {
    x: number_layers(room.region.x.end, room.blocks.map(block => block.region.x)),
    y: number_layers(room.region.y.end, room.blocks.map(block => block.region.y)),
    z: number_layers(room.region.z.end, room.blocks.map(block => block.region.z)),
  }
}

fn Boxes.holding(self, cell: Cell) -> Cell { Cell { x: @x[cell.x], y: @y[cell.y], z: @z[cell.z] } }

// `region` is the hall or one of its blocks.
fn Boxes.filling(self, region: Region) -> Region {
  Region {
    x: Span { start: @x[region.x.start], end: @x[region.x.end] },
    y: Span { start: @y[region.y.start], end: @y[region.y.end] },
    z: Span { start: @z[region.z.start], end: @z[region.z.end] },
  }
}

type Mark = air | solid | reached

// A mark for each cell of `whole`, in the order of `Region.index_of`.
fn mark_solids(whole: Region, solids: [Region]) -> List<Mark> {
  var marks = List.filled(whole.volume(), Mark.air)
  for solid in solids {
    for z in solid.z.start..solid.z.end {
      for y in solid.y.start..solid.y.end {
        first = whole.index_of(Cell { x: solid.x.start, y, z })
        marks[first..first + solid.x.size()].fill(:solid)
      }
    }
  }

  marks
}

fn neighbors(cell: Cell) -> [Cell; 6] {
  [
    Cell { ..cell, x: cell.x - 1 },
    Cell { ..cell, x: cell.x + 1 },
    Cell { ..cell, y: cell.y - 1 },
    Cell { ..cell, y: cell.y + 1 },
    Cell { ..cell, z: cell.z - 1 },
    Cell { ..cell, z: cell.z + 1 },
  ]
}

// Marks all the air that's joined to `start`. Taking the nearest first keeps the queue short.
fn flood(whole: Region, edit marks: [Mark], start: Cell) {
  var pending = Deque<Cell>()
  marks[whole.index_of(start)] = :reached
  pending.push_back(start)
  while pending.pop_front() is some(cell) {
    for next in neighbors(cell) {
      if whole.has(next) and marks[whole.index_of(next)] is :air {
        marks[whole.index_of(next)] = :reached
        pending.push_back(next)
      }
    }
  }
}

// The position of the first seat that can't be reached from the source through air cells that share
// a face.
pub fn find_sealed_seat(room: Hall) -> Int? {
  boxes = Boxes(room)
  whole = boxes.filling(room.region)
  var marks = mark_solids(whole, room.blocks.map(block => boxes.filling(block.region)))
  flood(whole, edit marks, boxes.holding(room.source))
  room.seats.find_where(seat => marks[whole.index_of(boxes.holding(seat.cell))] is not :reached)
}
