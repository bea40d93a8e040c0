// Why a plane that sound hasn't reached can be skipped.
part of slab

// How many planes `x` is from the span, or 0 if it's inside.
spec fn distance(span: Span, x: Int) -> Int { max(max(span.start - x, x - span.end + 1), 0) }

// Whether every pressure in plane `x` is exactly 0 after this many steps, and a step earlier.
pub spec fn Setup.is_silent(self, x: Int, steps: Int) -> Bool {
  opaque

  every z in 0..@layout.region.z.end {
    every k in 0..@layout.row_size {
      identical(@vector(x, z, k, steps), silent) and identical(@vector(x, z, k, steps - 1), silent)
    }
  }
}

// Whether the source, and every plane that isn't silent after this many steps, is in `loud`.
pub spec fn Setup.is_all_in(self, loud: Span, steps: Int) -> Bool {
  loud.start <= @source.x < loud.end
    and every x in 0..@layout.region.x.end { loud.start <= x < loud.end or @is_silent(x, steps) }
}

pub proof fn silent_at_first(setup: Setup, x: Int) { claim setup.is_silent(x, 0) }

// Sound moves by at most a plane in a step.
proof fn stays_silent(setup: Setup, loud: Span, steps: Int, x: Int, z: Int, k: Int, more: Int) {
  require setup.is_all_in(loud, steps), 0 <= k < setup.layout.row_size
  require more >= -1, distance(loud, x) > max(more, 0)
  decreases more + 1
  claim identical(setup.vector(x, z, k, steps + more), silent)

  if more > 0 {
    last = setup.layout.row_size - 1
    stays_silent(setup, loud, steps, x, z, k, more - 2)
    stays_silent(setup, loud, steps, x, z, k, more - 1)
    stays_silent(setup, loud, steps, x - 1, z, k, more - 1)
    stays_silent(setup, loud, steps, x + 1, z, k, more - 1)
    stays_silent(setup, loud, steps, x, z - 1, k, more - 1)
    stays_silent(setup, loud, steps, x, z + 1, k, more - 1)
    stays_silent(setup, loud, steps, x, z, if k == 0 { last } else { k - 1 }, more - 1)
    stays_silent(setup, loud, steps, x, z, if k == last { 0 } else { k + 1 }, more - 1)
    stencil.silence_stays(setup.layout, setup.layout.start_of(x, z), k)
  }
}

proof fn plane_stays_silent(setup: Setup, loud: Span, steps: Int, x: Int, more: Int) {
  require setup.is_all_in(loud, steps), 0 <= more < distance(loud, x)
  claim setup.is_silent(x, steps + more)

  prove every z in 0..setup.layout.region.z.end {
    every k in 0..setup.layout.row_size {
      identical(setup.vector(x, z, k, steps + more), silent)
        and identical(setup.vector(x, z, k, steps + more - 1), silent)
    }
  } by {
    stays_silent(setup, loud, steps, x, z, k, more)
    stays_silent(setup, loud, steps, x, z, k, more - 1)
  }
}

// Only the source could be -0, which `==` would take for silence.
proof fn zero_is_plain(setup: Setup, x: Int, z: Int, k: Int, steps: Int) {
  require x != setup.source.x
  decreases max(steps, 0)
  claim stencil.has_plain_zeros(setup.vector(x, z, k, steps))

  if steps > 0 { zero_is_plain(setup, x, z, k, steps - 2) }
}

// Whether it's plane `x` after this many steps.
pub spec fn Setup.is_plane_after(self, plane: [Vector], x: Int, steps: Int) -> Bool {
  @is_plane(plane)
    and every z in 0..@layout.region.z.end { identical(@row(plane, z), @row_after(x, z, steps)) }
}

proof fn found_silent(setup: Setup, plane: [Vector], x: Int, steps: Int) {
  require setup.is_plane_after(plane, x, steps), steps >= 0, x != setup.source.x
  require every vector in plane { vector == silent }
  claim setup.is_silent(x, steps)

  prove every z in 0..setup.layout.region.z.end {
    every k in 0..setup.layout.row_size {
      identical(setup.vector(x, z, k, steps), silent)
        and identical(setup.vector(x, z, k, steps - 1), silent)
    }
  } by {
    read_when_ready(setup, plane, x, z, k, steps)
    read_earlier_step(setup, plane, x, z, k, steps)
    zero_is_plain(setup, x, z, k, steps)
  }
}

// Whether it has these planes, as they should be after this many steps.
pub spec fn Slab.holds(self, setup: Setup, planes: Span, steps: Int) -> Bool {
  @first <= planes.start
    and planes.end <= @first + @planes.size
    and every x in planes.start..planes.end { setup.is_plane_after(@plane(x), x, steps) }
}

spec fn Slab.plane(self, x: Int) -> [Vector] {
  if 0 <= x - @first < @planes.size { @planes[x - @first] } else { [] }
}

proof fn wall_is_silent(setup: Setup, x: Int, steps: Int) {
  require not setup.layout.region.x.has(x)
  claim setup.is_silent(x, steps)
}

proof fn silent_row_is_zeros(setup: Setup, x: Int, z: Int, steps: Int) {
  require setup.is_silent(x, steps), setup.layout.region.z.has(z)
  claim identical(setup.row_after(x, z, steps), setup.row_of_zeros())
}

spec fn Setup.row_of_zeros(self) -> Row {
  zeros = range_list(0, @layout.row_size).map(_ => silent)
  Row { even: zeros, odd: zeros }
}
