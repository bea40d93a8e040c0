// What a step does to one vector, which each of the tuned loops is proved to do.
part of stencil

// What a step reads to advance one vector. `previous` and `following` are the vectors beside it in
// its row, which wrap around at the row's ends.
pub spec data Around {
  here: Vector,
  front: Vector,
  back: Vector,
  previous: Vector,
  following: Vector,
  below: Vector,
  above: Vector,
}

pub spec fn Around.left(self, k: Int) -> Vector {
  if k == 0 { from_lane_before(@previous) } else { @previous }
}

pub spec fn Around.right(self, k: Int, row_size: Int) -> Vector {
  if k == row_size - 1 { from_lane_after(@following) } else { @following }
}

// The pressures one step ahead in vector `k` of a row whose weights are at `start`.
pub spec fn vector_ahead(
  layout: FoldedGrid,
  start: Int,
  k: Int,
  now: Around,
  before: Vector,
) -> Vector {
  claim if has_plain_zeros(before) { has_plain_zeros(result) }

  if start == solid_row { return before }
  (left, right) = (now.left(k), now.right(k, layout.row_size))
  around = sum(now.front, now.back, left, right, now.below, now.above)
  next(
    around,
    now.here,
    before,
    layout.weight(start + k),
    layout.weight(start + layout.row_size + k),
    layout.coupling,
  )
}

spec fn item(vectors: [Vector], at: Int) -> Vector { vectors.get(at) else silent }

pub spec fn Band.around(self, n: Int, at: Int) -> Around {
  require n > 0

  Around {
    here: item(@now, at + n),
    front: item(@front, at),
    back: item(@back, at),
    previous: item(@now, if at % n == 0 { at + 2 * n - 1 } else { at + n - 1 }),
    following: item(@now, if at % n == n - 1 { at + 1 } else { at + n + 1 }),
    below: item(@now, at),
    above: item(@now, at + 2 * n),
  }
}

// The pressures one step ahead in vector `at` of a band.
pub spec fn Band.ahead(self, layout: FoldedGrid, at: Int, before: Vector) -> Vector {
  n = layout.row_size
  vector_ahead(layout, @row_starts.get(at / n) else solid_row, at % n, @around(n, at), before)
}

// Whether the first `count` vectors have had their step, and the rest are as they were.
pub spec fn Band.has_advanced(
  self,
  layout: FoldedGrid,
  count: Int,
  was: [Vector],
  found: [Vector],
) -> Bool {
  found.size == was.size and every at in 0..found.size {
    identical(found[at], if at < count { @ahead(layout, at, was[at]) } else { was[at] })
  }
}

pub proof fn silence_stays(layout: FoldedGrid, start: Int, k: Int) {
  spec now = Around {
    here: silent,
    front: silent,
    back: silent,
    previous: silent,
    following: silent,
    below: silent,
    above: silent,
  }

  claim identical(vector_ahead(layout, start, k, now, silent), silent)

  (open_faces, gains) = (layout.weight(start + k), layout.weight(start + layout.row_size + k))
  prove folded.is_weight(open_faces) and folded.is_weight(gains)
  prove identical(from_lane_before(silent), silent) and identical(from_lane_after(silent), silent)
  prove identical(sum(silent, silent, silent, silent, silent, silent), silent)

  prove identical(next(silent, silent, silent, open_faces, gains, layout.coupling), silent)
}

// Whether no lane is -0.
pub spec fn has_plain_zeros(vector: Vector) -> Bool {
  every lane in 0..lanes { vector[lane] != 0.0 or identical(vector[lane], F32(0)) }
}
