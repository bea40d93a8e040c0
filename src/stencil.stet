// The vector loop that advances a band of folded rows by one step.
part proofs/stencil

import ./folded { FoldedGrid, Offset, Vector, silent, solid_row }
import ./grid { lanes }
import ./simulation { silence }
import ./wave

// What a step reads to advance some rows of a plane. `now` has their latest pressures, starting a
// row below them, and `front` and `back` start level with them, in the planes on either side.
//
// `upcoming` isn't read. It's fetched into the cache, a little with each row, so that the trips to
// memory overlap the arithmetic.
pub data Band {
  row_starts: [Offset],
  now: [Vector],
  front: [Vector],
  back: [Vector],
  upcoming: [Vector],
}

// Overwrites `before`, the band's pressures of one step ago, with those of one step ahead.
//
// Starting a row costs about as much as two or three of its vectors, unless its size is known and
// its loop is unrolled. So each short size has its own copy of the loop.
pub inline fn advance_band(layout: FoldedGrid, band: Band, edit before: [Vector]) {
  claim band.has_advanced(layout, before.size, old before, before)

  match layout.row_size {
    1 => advance_short_rows<1>(layout, band, edit before)
    2 => advance_short_rows<2>(layout, band, edit before)
    3 => advance_short_rows<3>(layout, band, edit before)
    4 => advance_short_rows<4>(layout, band, edit before)
    5 => advance_short_rows<5>(layout, band, edit before)
    6 => advance_short_rows<6>(layout, band, edit before)
    7 => advance_short_rows<7>(layout, band, edit before)
    8 => advance_short_rows<8>(layout, band, edit before)
    9 => advance_short_rows<9>(layout, band, edit before)
    10 => advance_short_rows<10>(layout, band, edit before)
    11 => advance_short_rows<11>(layout, band, edit before)
    12 => advance_short_rows<12>(layout, band, edit before)
    13 => advance_short_rows<13>(layout, band, edit before)
    14 => advance_short_rows<14>(layout, band, edit before)
    15 => advance_short_rows<15>(layout, band, edit before)
    16 => advance_short_rows<16>(layout, band, edit before)
    17 => advance_short_rows<17>(layout, band, edit before)
    18 => advance_short_rows<18>(layout, band, edit before)
    19 => advance_short_rows<19>(layout, band, edit before)
    20 => advance_short_rows<20>(layout, band, edit before)
    else => advance_long_rows(layout, band, edit before)
  }
}

simd fn advance_short_rows<n>(layout: FoldedGrid, band: Band, edit before: [Vector]) {
  require 0 < band.row_starts.size <= 1 << 40
  require before.size == band.row_starts.size * n, band.now.size >= before.size + 2 * n
  require band.front.size >= before.size, band.back.size >= before.size
  proved require layout.row_size == n
  claim band.has_advanced(layout, before.size, old before, before)

  Band { row_starts, now, front, back, upcoming } = band
  (coupling, kinds) = (layout.coupling, layout.weights[..])
  fetches_per_row = Offset(upcoming.size.ceil_div(row_starts.size))
  var next_fetch: Size = 0
  for row, start in row_starts {
    fetch = next_fetch
    next_fetch = min(fetch + fetches_per_row, upcoming.size)
    if start == solid_row { continue }

    // The row's latest pressures, with their neighbors at each end.
    (first, weights) = (row * n, kinds[start..start + 2 * n])
    var line = [silent; n + 2]
    line[0] = from_lane_before(now[first + 2 * n - 1])
    line[1] = now[first + n]
    line[n + 1] = from_lane_after(line[1])
    for k in 0..n {
      invariant band.has_advanced(layout, first + k, old before, before)

      at = first + k
      if k % 3 == 0 { upcoming.prefetch(fetch + k / 3) }  // That's enough at the usual depths.
      if k < n - 1 { line[k + 2] = now[at + n + 1] }
      around = sum(front[at], back[at], line[k], line[k + 2], now[at], now[at + 2 * n])
      before[at] = next(around, line[k + 1], before[at], weights[k], weights[n + k], coupling)
    }
  }
}

simd fn advance_long_rows(layout: FoldedGrid, band: Band, edit before: [Vector]) {
  require before.size == band.row_starts.size * layout.row_size
  claim band.has_advanced(layout, before.size, old before, before)

  (row_size, size) = (layout.row_size, before.size)
  advance_rows(
    layout,
    band,
    edit before,
    now: band.now[row_size..row_size + size],
    front: band.front[..size],
    back: band.back[..size],
    below: band.now[..size],
    above: band.now[2 * row_size..2 * row_size + size],
  )
}

inline fn advance_rows(
  layout: FoldedGrid,
  band: Band,
  edit before: [Vector],
  now: [Vector],
  front: [Vector],
  back: [Vector],
  below: [Vector],
  above: [Vector],
) {
  require now.size == before.size, front.size == before.size, back.size == before.size
  require below.size == before.size, above.size == before.size, layout.row_size > 0
  proved require before.size == band.row_starts.size * layout.row_size
  proved require identical(front, band.front[..before.size]),
    identical(back, band.back[..before.size])
  proved require identical(below, band.now[..before.size])
  proved require identical(now, band.now[layout.row_size..layout.row_size + before.size])
  proved require identical(above, band.now[2 * layout.row_size..2 * layout.row_size + before.size])
  claim band.has_advanced(layout, before.size, old before, before)

  (row_size, coupling, weights) = (layout.row_size, layout.coupling, layout.weights[..])
  fetches_per_row = band.upcoming.size.ceil_div(band.row_starts.size)
  var end: Size = 0
  for row, start in band.row_starts {
    invariant end == row * row_size
    invariant band.has_advanced(layout, end, old before, before)

    for at in row * fetches_per_row..(row + 1) * fetches_per_row { band.upcoming.prefetch(at) }

    first = end
    end += row_size
    if end > before.size { panic("the band has a row for each start") }
    prove every at in first..end { at / row_size == row and at % row_size == at - first }
    if start == solid_row { continue }

    open_faces = weights[start..start + row_size]
    gains = weights[start + row_size..start + 2 * row_size]
    var left = from_lane_before(now[end - 1]), here = now[first]
    last_right = from_lane_after(here)
    for at in first..end - 1 {
      invariant band.has_advanced(layout, at, old before, before)
      invariant identical(here, now[at])
      invariant identical(
        left,
        if at == first { from_lane_before(now[end - 1]) } else { now[at - 1] },
      )

      right = now[at + 1]
      around = sum(front[at], back[at], left, right, below[at], above[at])
      before[at] =
        next(around, here, before[at], open_faces[at - first], gains[at - first], coupling)
      left = copy here
      here = copy right
    }

    at = end - 1
    around = sum(front[at], back[at], left, last_right, below[at], above[at])
    before[at] = next(around, here, before[at], open_faces[at - first], gains[at - first], coupling)
  }
}

// These two bring in 0 for the wall.
inline fn from_lane_before(vector: Vector) -> Vector {
  claim every lane in 0..lanes {
    identical(result[lane], if lane == 0 { F32(0) } else { vector[lane - 1] })
  }

  var moved = silent
  for lane in 0..lanes {
    moved[lane] = if lane == 0 { 0.0 } else { vector[lane - 1] }
  }

  moved
}

inline fn from_lane_after(vector: Vector) -> Vector {
  claim every lane in 0..lanes {
    identical(result[lane], if lane == lanes - 1 { F32(0) } else { vector[lane + 1] })
  }

  var moved = silent
  for lane in 0..lanes {
    moved[lane] = if lane == lanes - 1 { 0.0 } else { vector[lane + 1] }
  }

  moved
}

// Careful: each rounding in these two has to be the same as in sweep.stet, so don't reorder the
// sums or fuse a multiplication with an addition.
inline fn sum(
  front: Vector,
  back: Vector,
  left: Vector,
  right: Vector,
  below: Vector,
  above: Vector,
) -> Vector {
  claim every k in 0..lanes {
    identical(result[k], wave.total(front[k], back[k], left[k], right[k], below[k], above[k]))
  }

  var around = silent
  for k in 0..lanes {
    around[k] = ((front[k] + back[k]) + (left[k] + right[k])) + (below[k] + above[k])
  }

  around
}

inline fn next(
  around: Vector,
  now: Vector,
  before: Vector,
  open_faces: Vector,
  gains: Vector,
  coupling: F32,
) -> Vector {
  claim every k in 0..lanes {
    identical(result[k], wave.next(around[k], now[k], before[k], open_faces[k], gains[k], coupling))
  }

  var ahead = silent
  for k in 0..lanes {
    pull = coupling * (around[k] - open_faces[k] * now[k])
    pressure = before[k] + gains[k] * (2.0 * (now[k] - before[k]) + pull)

    // This takes one load fewer than `abs` does.
    ahead[k] = if (pressure < silence) & (pressure > -silence) { 0.0 } else { pressure }
  }

  ahead
}
