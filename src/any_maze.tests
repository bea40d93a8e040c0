// Makes up small halls that are cluttered with thin blocks, and has the model of where air leads.
import sim
import ./hall { Hall }
import ./space { Cell, Region, Span }

fn any_span(length: Int, is_thin: Bool) -> Span {
  if not is_thin and Sim.below(2) == 0 { return Span { start: 0, end: length } }
  start = Sim.below(length)
  Span { start, end: start + 1 + if is_thin { 0 } else { Sim.below(length - start) } }
}

// Returns a description. Its seats come first, and each is named after its line, as in s1.
pub fn describe() -> Text {
  (length, width, height) = (1 + Sim.below(9), 1 + Sim.below(9), 1 + Sim.below(9))
  cells = List.filled_by(2 + Sim.below(4), _ => {
    Cell { x: Sim.below(length), y: Sim.below(width), z: Sim.below(height) }
  })

  var text = ""
  for at, cell in cells[1..] { text.add("seat s{at + 1} {cell.x} {cell.y} {cell.z}\n") }
  text.add(
    "source {cells[0].x} {cells[0].y} {cells[0].z}\nsize {length} {width} {height}\ncell 1\n"
  )
  for _ in 0..Sim.below(20) {
    thin_side = Sim.below(3)
    x = any_span(length, thin_side == 0)
    y = any_span(width, thin_side == 1)
    z = any_span(height, thin_side == 2)
    if not cells.any(cell => Region { x, y, z }.has(cell)) {
      text.add("block {x.start} {y.start} {z.start} {x.end} {y.end} {z.end} 0.1\n")
    }
  }

  text
}

// Every cell that has a path of air to the source, found one cell at a time.
pub fn reachable_cells(room: Hall) -> Set<Cell> {
  var reached = Set<Cell>(), pending: List<Cell> = [room.source]
  while pending.pop() is some(cell) {
    is_air = room.region.has(cell) and not room.blocks.any(block => block.region.has(cell))
    if not is_air or not reached.add(cell) { continue }
    for (x, y, z) in [(-1, 0, 0), (1, 0, 0), (0, -1, 0), (0, 1, 0), (0, 0, -1), (0, 0, 1)] {
      pending.push(Cell { x: cell.x + x, y: cell.y + y, z: cell.z + z })
    }
  }

  reached
}
