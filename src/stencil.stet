// The vector loop that advances a band of folded rows by one step.
import hint
import ./folded { FoldedGrid, Offset, Vector, silent, solid_row }
import ./grid { lanes }
import ./simulation { silence }

// What a step reads to advance some rows of a plane. `now` has their latest pressures, starting a
// row below them, and `front` and `back` start level with them, in the planes on either side.
//
// `upcoming` isn't read. It's fetched into the cache, a little with each row, so that the trips to
// memory overlap the arithmetic.
pub data Band {
  row_starts: [Offset],
  now: [Vector],
  front: [Vector],
  back: [Vector],
  upcoming: [Vector],
}

// Overwrites `before`, the band's pressures of one step ago, with those of one step ahead.
pub simd fn advance_band(layout: FoldedGrid, band: Band, edit before: [Vector]) {
  hint.no_inline()
  (row_size, size) = (layout.row_size, before.size)
  advance_rows(
    layout,
    band,
    edit before,
    now: band.now[row_size..row_size + size],
    front: band.front[..size],
    back: band.back[..size],
    below: band.now[..size],
    above: band.now[2 * row_size..2 * row_size + size],
  )
}

inline fn advance_rows(
  layout: FoldedGrid,
  band: Band,
  edit before: [Vector],
  now: [Vector],
  front: [Vector],
  back: [Vector],
  below: [Vector],
  above: [Vector],
) {
  require now.size == before.size, front.size == before.size, back.size == before.size
  require below.size == before.size, above.size == before.size, layout.row_size > 0

  (row_size, coupling, weights) = (layout.row_size, layout.coupling, layout.weights[..])
  fetches_per_row = band.upcoming.size.ceil_div(band.row_starts.size)
  var end: Size = 0
  for row, start in band.row_starts {
    for at in row * fetches_per_row..(row + 1) * fetches_per_row { band.upcoming.prefetch(at) }

    first = end
    end += row_size
    if end > before.size { panic("the band has a row for each start") }
    if start == solid_row { continue }

    open_faces = weights[start..start + row_size]
    gains = weights[start + row_size..start + 2 * row_size]
    var left = from_lane_before(now[end - 1]), here = now[first]
    last_right = from_lane_after(here)
    for at in first..end - 1 {
      right = now[at + 1]
      around = sum(front[at], back[at], left, right, below[at], above[at])
      before[at] =
        next(around, here, before[at], open_faces[at - first], gains[at - first], coupling)
      left = copy here
      here = copy right
    }

    at = end - 1
    around = sum(front[at], back[at], left, last_right, below[at], above[at])
    before[at] = next(around, here, before[at], open_faces[at - first], gains[at - first], coupling)
  }
}

// These two bring in 0 for the wall.
inline fn from_lane_before(vector: Vector) -> Vector {
  var moved = silent
  for lane in 0..lanes {
    moved[lane] = if lane == 0 { 0.0 } else { vector[lane - 1] }
  }

  moved
}

inline fn from_lane_after(vector: Vector) -> Vector {
  var moved = silent
  for lane in 0..lanes {
    moved[lane] = if lane == lanes - 1 { 0.0 } else { vector[lane + 1] }
  }

  moved
}

// Careful: each rounding in these two has to be the same as in sweep.stet, so don't reorder the
// sums or fuse a multiplication with an addition. Doubling is the exception, since it never rounds.
inline fn sum(
  front: Vector,
  back: Vector,
  left: Vector,
  right: Vector,
  below: Vector,
  above: Vector,
) -> Vector {
  var around = silent
  for k in 0..lanes {
    around[k] = ((front[k] + back[k]) + (left[k] + right[k])) + (below[k] + above[k])
  }

  around
}

inline fn next(
  around: Vector,
  now: Vector,
  before: Vector,
  open_faces: Vector,
  gains: Vector,
  coupling: F32,
) -> Vector {
  var ahead = silent
  for k in 0..lanes {
    pull = coupling * (around[k] - open_faces[k] * now[k])
    pressure = before[k] + gains[k] * (now[k] - before[k]).mul_add(2.0, pull)
    ahead[k] = if pressure.abs() < silence { 0.0 } else { pressure }
  }

  ahead
}
