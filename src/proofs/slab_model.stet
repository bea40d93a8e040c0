// What a slab's planes should hold. Nothing here depends on the plan, the cuts or the strips.
part of slab

// The pressures in vector `k` of a row after some steps, if every row took each step together.
pub spec fn Setup.vector(self, x: Int, z: Int, k: Int, steps: Int) -> Vector {
  opaque

  decreases (max(steps, 0), 0)

  if steps <= 0 or not (0 <= x < @layout.region.x.end and 0 <= z < @layout.region.z.end) {
    return silent
  }

  (now, before) = (@around(x, z, k, steps - 1), @vector(x, z, k, steps - 2))
  @sounded(x, z, k, steps - 1, vector_ahead(@layout, @layout.start_of(x, z), k, now, before))
}

// What the next step of that vector reads.
spec fn Setup.around(self, x: Int, z: Int, k: Int, steps: Int) -> Around {
  decreases (max(steps, 0), 1)

  last = @layout.row_size - 1
  Around {
    here: @vector(x, z, k, steps),
    front: @vector(x - 1, z, k, steps),
    back: @vector(x + 1, z, k, steps),
    previous: @vector(x, z, if k == 0 { last } else { k - 1 }, steps),
    following: @vector(x, z, if k == last { 0 } else { k + 1 }, steps),
    below: @vector(x, z - 1, k, steps),
    above: @vector(x, z + 1, k, steps),
  }
}

// The vector with this step's share of the pulse added, if it has the source.
spec fn Setup.sounded(self, x: Int, z: Int, k: Int, step: Int, vector: Vector) -> Vector {
  var sounded = vector
  lane = @source.y / @layout.row_size
  if x == @source.x
      and z == @source.z
      and k == @source.y % @layout.row_size
      and 0 <= step < @pulse.size
      and 0 <= lane < lanes {
    sounded[lane] += @pulse[step]
  }

  sounded
}

// A row's vectors in both of a plane's sheets.
pub spec data Row { even: List<Vector>, odd: List<Vector> }

spec fn Setup.sheet_row_after(self, x: Int, z: Int, steps: Int) -> [Vector] {
  opaque

  claim result.size == @layout.row_size
  claim every k in 0..@layout.row_size { identical(result[k], @vector(x, z, k, steps)) }

  range_list(0, @layout.row_size).map(k => @vector(x, z, k, steps))
}

// What a row should hold after some steps: its pressures then, and those of a step earlier.
pub spec fn Setup.row_after(self, x: Int, z: Int, steps: Int) -> Row {
  opaque

  (now, before) = (@sheet_row_after(x, z, steps), @sheet_row_after(x, z, steps - 1))
  if steps % 2 == 0 { Row { even: now, odd: before } } else { Row { even: before, odd: now } }
}

// Where row `z` of a sheet starts in its plane.
spec fn Setup.offset(self, z: Int, sheet: Int) -> Int {
  (sheet * (@layout.region.z.end + 1) + z + 1) * @layout.row_size
}

spec fn Setup.sheet_row(self, plane: [Vector], z: Int, sheet: Int) -> [Vector] {
  opaque

  claim result.size == @layout.row_size
  claim every k in 0..@layout.row_size {
    identical(result[k], plane.get(@offset(z, sheet) + k) else silent)
  }

  range_list(0, @layout.row_size).map(k => plane.get(@offset(z, sheet) + k) else silent)
}

// What a row does hold.
pub spec fn Setup.row(self, plane: [Vector], z: Int) -> Row {
  opaque

  Row { even: @sheet_row(plane, z, 0), odd: @sheet_row(plane, z, 1) }
}

spec fn is_zeros(vectors: [Vector]) -> Bool {
  every vector in vectors { identical(vector, silent) }
}

// Whether it has a plane's size, and its three rows of zeros.
pub spec fn Setup.is_plane(self, plane: [Vector]) -> Bool {
  opaque

  height = @layout.region.z.end
  plane.size == @offset(height + 1, 1)
    and is_zeros(@sheet_row(plane, -1, 0))
    and is_zeros(@sheet_row(plane, height, 0))
    and is_zeros(@sheet_row(plane, height, 1))
}

// Whether the row has the pressures after `steps` steps. It may have taken one more.
spec fn Setup.is_ready(self, plane: [Vector], x: Int, z: Int, steps: Int) -> Bool {
  identical(@row(plane, z), @row_after(x, z, steps))
    or identical(@row(plane, z), @row_after(x, z, steps + 1))
}

// Whether these rows are due for this step, and all that they read is ready.
spec fn Setup.can_advance(
  self,
  front: [Vector],
  plane: [Vector],
  back: [Vector],
  x: Int,
  rows: Span,
  step: Int,
) -> Bool {
  height = @layout.region.z.end
  0 <= x < @layout.region.x.end
    and 0 <= rows.start < rows.end <= height
    and step >= 0
    and @is_plane(front)
    and @is_plane(plane)
    and @is_plane(back)
    and (every z in rows.start..rows.end { identical(@row(plane, z), @row_after(x, z, step)) })
    and (every z in rows.start..rows.end { @is_ready(front, x - 1, z, step) })
    and (every z in rows.start..rows.end { @is_ready(back, x + 1, z, step) })
    and (rows.start == 0 or @is_ready(plane, x, rows.start - 1, step))
    and (rows.end == height or @is_ready(plane, x, rows.end, step))
}

// Whether these rows have taken this step, and the others are as they were.
spec fn Setup.has_advanced(
  self,
  was: [Vector],
  plane: [Vector],
  x: Int,
  rows: Span,
  step: Int,
) -> Bool {
  @is_plane(plane) and every z in 0..@layout.region.z.end {
    identical(@row(plane, z), if rows.has(z) { @row_after(x, z, step + 1) } else { @row(was, z) })
  }
}

// Whether `band` is what a step reads, for these rows of these planes.
spec fn Setup.is_band(
  self,
  band: Band,
  front: [Vector],
  plane: [Vector],
  back: [Vector],
  x: Int,
  rows: Span,
  step: Int,
) -> Bool {
  (n, now) = (@layout.row_size, @offset(rows.start, step % 2))
  size = (rows.end - rows.start) * n
  band.row_starts.size == rows.end - rows.start
    and (every row, start in band.row_starts { start == @layout.start_of(x, rows.start + row) })
    and (every at in 0..size + 2 * n { identical(band.now.get(at), plane.get(now - n + at)) })
    and (every at in 0..size { identical(band.front.get(at), front.get(now + at)) })
    and (every at in 0..size { identical(band.back.get(at), back.get(now + at)) })
}

// What a step leaves at position `at` of a plane, counting from the first of its rows.
spec fn Setup.is_stepped(self, found: Vector, x: Int, rows: Span, step: Int, at: Int) -> Bool {
  (z, k) = (rows.start + at / @layout.row_size, at % @layout.row_size)
  identical(@sounded(x, z, k, step, found), @vector(x, z, k, step + 1))
}

// A row that's ready has the pressures of that step, in that step's sheet.
proof fn read_when_ready(setup: Setup, plane: [Vector], x: Int, z: Int, k: Int, step: Int) {
  require setup.is_plane(plane), step >= 0, 0 <= k < setup.layout.row_size
  require z == -1
    or z == setup.layout.region.z.end
    or (setup.layout.region.z.has(z) and setup.is_ready(plane, x, z, step))

  spec at = setup.offset(z, step % 2) + k
  claim 0 <= at < plane.size and identical(plane[at], setup.vector(x, z, k, step))
}

proof fn read_earlier_step(setup: Setup, plane: [Vector], x: Int, z: Int, k: Int, step: Int) {
  require setup.is_plane(plane),
    step >= 0,
    0 <= k < setup.layout.row_size,
    setup.layout.region.z.has(z)
  require identical(setup.row(plane, z), setup.row_after(x, z, step))

  spec at = setup.offset(z, (step + 1) % 2) + k
  claim 0 <= at < plane.size and identical(plane[at], setup.vector(x, z, k, step - 1))
}

// If what a band reads is ready, then what it works out is right.
proof fn band_is_right(
  setup: Setup,
  band: Band,
  front: [Vector],
  plane: [Vector],
  back: [Vector],
  x: Int,
  rows: Span,
  step: Int,
  at: Int,
) {
  require setup.can_advance(front, plane, back, x, rows, step)
  require setup.is_band(band, front, plane, back, x, rows, step)
  require 0 <= at < (rows.end - rows.start) * setup.layout.row_size

  spec start = setup.offset(rows.start, (step + 1) % 2)
  claim 0 <= start + at < plane.size
    and setup.is_stepped(band.ahead(setup.layout, at, plane[start + at]), x, rows, step, at)

  n = setup.layout.row_size
  (z, k) = (rows.start + at / n, at % n)
  (previous, following) = (if k == 0 { n - 1 } else { k - 1 }, if k == n - 1 { 0 } else { k + 1 })
  prove rows.has(z)
  read_earlier_step(setup, plane, x, z, k, step)
  read_when_ready(setup, plane, x, z, k, step)
  read_when_ready(setup, plane, x, z, previous, step)
  read_when_ready(setup, plane, x, z, following, step)
  read_when_ready(setup, plane, x, z - 1, k, step)
  read_when_ready(setup, plane, x, z + 1, k, step)
  read_when_ready(setup, front, x - 1, z, k, step)
  read_when_ready(setup, back, x + 1, z, k, step)
}

// Whether only the vectors from `start` up to `end` have changed.
spec fn is_same_outside(was: [Vector], plane: [Vector], start: Int, end: Int) -> Bool {
  plane.size == was.size
    and every at in 0..plane.size { start <= at < end or identical(plane[at], was[at]) }
}

// Writing some rows of one sheet leaves every other row alone.
proof fn other_row_is_kept(
  setup: Setup,
  was: [Vector],
  plane: [Vector],
  rows: Span,
  written: Int,
  z: Int,
  sheet: Int,
) {
  require 0 <= rows.start <= rows.end <= setup.layout.region.z.end,
    0 <= written <= 1,
    0 <= sheet <= 1
  require -1 <= z <= setup.layout.region.z.end, sheet != written or not rows.has(z)
  require is_same_outside(
    was,
    plane,
    setup.offset(rows.start, written),
    setup.offset(rows.end, written),
  )
  claim identical(setup.sheet_row(plane, z, sheet), setup.sheet_row(was, z, sheet))
}

proof fn still_a_plane(setup: Setup, was: [Vector], plane: [Vector], rows: Span, written: Int) {
  require setup.is_plane(was),
    0 <= rows.start <= rows.end <= setup.layout.region.z.end,
    0 <= written <= 1
  require is_same_outside(
    was,
    plane,
    setup.offset(rows.start, written),
    setup.offset(rows.end, written),
  )
  claim setup.is_plane(plane)
}

// Whether these rows of the next sheet have this step's pressures, and nothing else has changed.
spec fn Setup.has_written(
  self,
  was: [Vector],
  plane: [Vector],
  x: Int,
  rows: Span,
  step: Int,
) -> Bool {
  (n, start, end) =
    (@layout.row_size, @offset(rows.start, (step + 1) % 2), @offset(rows.end, (step + 1) % 2))
  is_same_outside(was, plane, start, end)
    and 0 <= start
    and end <= plane.size
    and every at in start..end {
      identical(plane[at], @vector(x, rows.start + (at - start) / n, (at - start) % n, step + 1))
    }
}

proof fn row_has_advanced(
  setup: Setup,
  was: [Vector],
  plane: [Vector],
  x: Int,
  rows: Span,
  step: Int,
  z: Int,
) {
  require 0 <= rows.start <= rows.end <= setup.layout.region.z.end,
    step >= 0,
    setup.layout.region.z.has(z)
  require setup.has_written(was, plane, x, rows, step)
  require if rows.has(z) { identical(setup.row(was, z), setup.row_after(x, z, step)) }
  claim identical(
    setup.row(plane, z),
    if rows.has(z) { setup.row_after(x, z, step + 1) } else { setup.row(was, z) },
  )

  (n, written) = (setup.layout.row_size, (step + 1) % 2)
  unfold setup.row(plane, z)
  other_row_is_kept(setup, was, plane, rows, written, z, step % 2)
  if rows.has(z) {
    start = setup.offset(rows.start, written)
    prove setup.offset(z, written) == start + (z - rows.start) * n
    prove start <= setup.offset(z, written)
      and setup.offset(z, written) + n <= setup.offset(rows.end, written)
  } else {
    other_row_is_kept(setup, was, plane, rows, written, z, written)
  }
}

proof fn whole_band_is_right(
  setup: Setup,
  band: Band,
  front: [Vector],
  plane: [Vector],
  back: [Vector],
  x: Int,
  rows: Span,
  step: Int,
) {
  require setup.can_advance(front, plane, back, x, rows, step),
    setup.is_band(band, front, plane, back, x, rows, step)

  spec start = setup.offset(rows.start, (step + 1) % 2)
  claim every at in 0..(rows.end - rows.start) * setup.layout.row_size {
    0 <= start + at < plane.size
      and setup.is_stepped(band.ahead(setup.layout, at, plane[start + at]), x, rows, step, at)
  } by {
    band_is_right(setup, band, front, plane, back, x, rows, step, at)
  }
}

// Whether these rows of the next sheet lack only the pulse, and nothing else has changed.
spec fn Setup.has_stepped(
  self,
  was: [Vector],
  plane: [Vector],
  x: Int,
  rows: Span,
  step: Int,
) -> Bool {
  (start, end) = (@offset(rows.start, (step + 1) % 2), @offset(rows.end, (step + 1) % 2))
  is_same_outside(was, plane, start, end)
    and 0 <= start
    and end <= plane.size
    and every at in start..end { @is_stepped(plane[at], x, rows, step, at - start) }
}

// Whether the pulse has been added, if the source is in these rows, and nothing else has changed.
spec fn Setup.has_sounded(
  self,
  was: [Vector],
  plane: [Vector],
  x: Int,
  rows: Span,
  step: Int,
) -> Bool {
  (n, start, end) =
    (@layout.row_size, @offset(rows.start, (step + 1) % 2), @offset(rows.end, (step + 1) % 2))
  is_same_outside(was, plane, start, end) and every at in max(start, 0)..min(end, plane.size) {
    (z, k) = (rows.start + (at - start) / n, (at - start) % n)
    identical(plane[at], @sounded(x, z, k, step, was[at]))
  }
}

proof fn offset_finds_vector(setup: Setup, rows: Span, sheet: Int, z: Int, k: Int) {
  spec n = setup.layout.row_size

  require rows.start <= z < rows.end, 0 <= k < n

  spec at = setup.offset(z, sheet) + k - setup.offset(rows.start, sheet)
  claim 0 <= at,
    setup.offset(z, sheet) + k < setup.offset(rows.end, sheet),
    at / n == z - rows.start,
    at % n == k
}

proof fn rows_have_advanced(
  setup: Setup,
  was: [Vector],
  stepped: [Vector],
  plane: [Vector],
  x: Int,
  rows: Span,
  step: Int,
) {
  require setup.is_plane(was), 0 <= rows.start < rows.end <= setup.layout.region.z.end, step >= 0
  require every z in rows.start..rows.end {
    identical(setup.row(was, z), setup.row_after(x, z, step))
  }

  require setup.has_stepped(was, stepped, x, rows, step),
    setup.has_sounded(stepped, plane, x, rows, step)
  claim setup.has_advanced(was, plane, x, rows, step)

  still_a_plane(setup, was, plane, rows, (step + 1) % 2)
  prove every z in 0..setup.layout.region.z.end {
    identical(
      setup.row(plane, z),
      if rows.has(z) { setup.row_after(x, z, step + 1) } else { setup.row(was, z) },
    )
  } by {
    row_has_advanced(setup, was, plane, x, rows, step, z)
  }
}

spec fn Slab.can_advance(self, setup: Setup, x: Int, rows: Span, step: Int) -> Bool {
  setup.can_advance(@plane(x - 1), @plane(x), @plane(x + 1), x, rows, step)
}

proof fn read_row_when_ready(setup: Setup, plane: [Vector], x: Int, z: Int, step: Int) {
  require setup.is_plane(plane),
    step >= 0,
    setup.layout.region.z.has(z),
    setup.is_ready(plane, x, z, step)
  claim every k in 0..setup.layout.row_size {
    identical(plane.get(setup.offset(z, step % 2) + k), setup.vector(x, z, k, step))
  }
}
