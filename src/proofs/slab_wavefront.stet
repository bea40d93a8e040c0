// How far each row has got, partway through a round.
part of slab

// Whether a slab can do this round.
pub spec fn Setup.allows(self, round: Round) -> Bool {
  (core, next, halo, length) = (round.core, round.next_core, @plan.depth, @layout.region.x.end)
  0 <= round.first_step
    and 1 <= round.depth <= halo
    and 0 <= core.start < core.end <= length
    and (if core.start == 0 {
      next.start == 0
    } else {
      2 * halo <= core.start
        and core.start - halo <= next.start <= core.start + halo
        and next.start + halo <= core.end
    })
    and (if core.end == length {
      next.end == length
    } else {
      core.end + 2 * halo <= length
        and core.end - halo <= next.end <= core.end + halo
        and core.start <= next.end - halo
    })
    and @is_all_in(round.loud, round.first_step)
}

// A point in a round. The earlier strips are done, and so are this strip's earlier leads, and this
// lead's earlier lags.
spec data Wavefront { bottom: Int, top: Int, lead: Int, lag: Int }

spec fn wavefront(strip: Span, lead: Int, lag: Int) -> Wavefront {
  Wavefront { bottom: strip.start, top: strip.end, lead, lag }
}

// How many of the round's first steps leave plane `x` silent.
spec fn Round.silent_steps(self, x: Int) -> Int { min(max(distance(@loud, x) - 1, 0), @depth) }

// How many of the round's steps a row has taken. A halo's planes take fewer, the further out they
// are, and steps that leave a plane silent count as taken from the start.
spec fn Round.steps_taken(self, at: Wavefront, x: Int, z: Int) -> Int {
  by_lead = at.lead - x + if at.lead - x < at.lag { 1 } else { 0 }
  by_strip = max(at.bottom - z, min(at.top - z, by_lead))
  max(@silent_steps(x), min(@depth - distance(@core, x), by_strip))
}

// Whether it's a halo's row that no later step reads, so that it can take a copy for a neighbor.
spec fn Round.is_spent(self, at: Wavefront, x: Int, z: Int) -> Bool {
  last_read = if x < @core.start { @core.start + @depth - 1 } else { @core.end + @depth - 2 }
  distance(@core, x) > 0 and z <= (if at.lead > last_read { at.top } else { at.bottom }) - @depth
}

spec fn Slab.row(self, setup: Setup, x: Int, z: Int) -> Row { setup.row(@plane(x), z) }

pub spec fn Setup.are_planes(self, planes: [Plane]) -> Bool {
  every plane in planes { @is_plane(plane) }
}

// The core and its halos, with any wall that they reach.
pub spec fn Setup.with_halos(self, core: Span, depth: Int) -> Held {
  Held { start: max(core.start - depth, -1), end: min(core.end + depth, @layout.region.x.end + 1) }
}

pub spec data Held { start: Int, end: Int }

spec fn Slab.row_is_at(self, setup: Setup, round: Round, at: Wavefront, x: Int, z: Int) -> Bool {
  if 0 <= x < setup.layout.region.x.end {
    round.is_spent(at, x, z)
      or identical(
        @row(setup, x, z),
        setup.row_after(x, z, round.first_step + round.steps_taken(at, x, z)),
      )
  } else {
    identical(@row(setup, x, z), setup.row_of_zeros())
  }
}

// Whether each row that's still needed has the right pressures for the steps that it has taken.
spec fn Slab.is_at(self, setup: Setup, round: Round, at: Wavefront) -> Bool {
  opaque

  held = setup.with_halos(round.core, round.depth)
  @first <= held.start
    and held.end <= @first + @planes.size
    and setup.are_planes(@planes)
    and every x in held.start..held.end {
      every z in 0..setup.layout.region.z.end { @row_is_at(setup, round, at, x, z) }
    }
}

// Whether there's no work between these two points.
spec fn Setup.is_idle(self, round: Round, from: Wavefront, to: Wavefront) -> Bool {
  opaque

  every x in 0..@layout.region.x.end {
    every z in 0..@layout.region.z.end {
      round.steps_taken(from, x, z) == round.steps_taken(to, x, z)
        and (round.is_spent(to, x, z) or not round.is_spent(from, x, z))
    }
  }
}

// Whether it's what `Setup.stages` makes for its lag.
spec fn Setup.is_stage(self, round: Round, strip: Span, stage: Stage) -> Bool {
  (lag, height, halo) = (stage.lag, @layout.region.z.end, round.depth - 1 - stage.lag)
  0 <= lag < round.depth
    and stage.rows.start < stage.rows.end
    and stage.rows.start == max(strip.start - lag, 0)
    and stage.rows.end == min(strip.end - lag, height)
    and stage.planes.start == max(max(round.core.start - halo, 0), round.loud.start - lag - 1)
    and stage.planes.end
      == min(min(round.core.end + halo, @layout.region.x.end), round.loud.end + lag + 1)
}

// Each row that a stage reads is still there, has had the step before, and hasn't had the one
// after.
proof fn neighbor_is_ready(
  setup: Setup,
  own: Slab,
  round: Round,
  strip: Span,
  stage: Stage,
  lead: Int,
  z: Int,
  x_read: Int,
  z_read: Int,
) {
  require setup.allows(round),
    setup.is_stage(round, strip, stage),
    stage.planes.start <= lead - stage.lag < stage.planes.end,
    stage.rows.start <= z < stage.rows.end
  require own.is_at(setup, round, wavefront(strip, lead, stage.lag))
  require (x_read - (lead - stage.lag)).abs() + (z_read - z).abs() <= 1,
    0 <= z_read < setup.layout.region.z.end

  spec step = round.first_step + stage.lag
  claim setup.is_ready(own.plane(x_read), x_read, z_read, step)
  claim if x_read == lead - stage.lag and z_read == z {
    identical(own.row(setup, x_read, z), setup.row_after(x_read, z, step))
  }

  at = wavefront(strip, lead, stage.lag)
  if 0 <= x_read < setup.layout.region.x.end {
    // No copy for a neighbor has taken its place.
    prove not round.is_spent(at, x_read, z_read)

    // A row keeps two steps, so it has this one if it's no more than a step ahead.
    prove stage.lag <= round.steps_taken(at, x_read, z_read) <= stage.lag + 1
  } else {
    wall_is_silent(setup, x_read, step)
  }
}

proof fn stage_is_ready(
  setup: Setup,
  own: Slab,
  round: Round,
  strip: Span,
  stage: Stage,
  lead: Int,
) {
  require setup.allows(round),
    setup.is_stage(round, strip, stage),
    stage.planes.start <= lead - stage.lag < stage.planes.end
  require own.is_at(setup, round, wavefront(strip, lead, stage.lag))

  spec x = lead - stage.lag
  spec step = round.first_step + stage.lag
  claim setup.can_advance(own.plane(x - 1), own.plane(x), own.plane(x + 1), x, stage.rows, step)

  rows = stage.rows
  prove setup.is_plane(own.plane(x - 1))
      and setup.is_plane(own.plane(x))
      and setup.is_plane(own.plane(x + 1)) by {
    unfold own.is_at(setup, round, wavefront(strip, lead, stage.lag))
  }

  prove every z in rows.start..rows.end { setup.is_ready(own.plane(x - 1), x - 1, z, step) } by {
    neighbor_is_ready(setup, own, round, strip, stage, lead, z, x - 1, z)
  }

  prove every z in rows.start..rows.end { setup.is_ready(own.plane(x + 1), x + 1, z, step) } by {
    neighbor_is_ready(setup, own, round, strip, stage, lead, z, x + 1, z)
  }
}

// Whether these rows of plane `x` have taken this step, and no other row has changed.
spec fn Slab.has_advanced(self, setup: Setup, was: Slab, x: Int, rows: Span, step: Int) -> Bool {
  @first == was.first
    and @planes.size == was.planes.size
    and @first <= x < @first + @planes.size
    and setup.has_advanced(was.plane(x), @plane(x), x, rows, step)
    and every at in 0..@planes.size { at == x - @first or identical(@planes[at], was.planes[at]) }
}

proof fn stage_is_done(
  setup: Setup,
  was: Slab,
  own: Slab,
  round: Round,
  strip: Span,
  stage: Stage,
  lead: Int,
) {
  require setup.allows(round),
    setup.is_stage(round, strip, stage),
    stage.planes.start <= lead - stage.lag < stage.planes.end
  require was.is_at(setup, round, wavefront(strip, lead, stage.lag))
  require own.has_advanced(setup, was, lead - stage.lag, stage.rows, round.first_step + stage.lag)
  claim own.is_at(setup, round, wavefront(strip, lead, stage.lag + 1))
}

// The lags that have no rows in a strip, before and after its stages.
proof fn empty_lags_are_idle(setup: Setup, round: Round, strip: Span, lead: Int) {
  require setup.allows(round), 0 <= strip.start < strip.end
  claim setup.is_idle(
    round,
    wavefront(strip, lead, 0),
    wavefront(strip, lead, max(strip.start - setup.layout.region.z.end + 1, 0)),
  )
  claim setup.is_idle(
    round,
    wavefront(strip, lead, min(strip.end, round.depth)),
    wavefront(strip, lead + 1, 0),
  )
}

// The leads that sound can't reach.
proof fn silent_leads_are_idle(setup: Setup, round: Round, strip: Span, from: Int, to: Int) {
  require setup.allows(round), 0 <= strip.start < strip.end, from <= to
  require from == to
    or to <= max(round.loud.start - round.depth, 0)
    or from >= min(round.loud.end + round.depth, setup.layout.region.x.end) + round.depth
  claim setup.is_idle(round, wavefront(strip, from, 0), wavefront(strip, to, 0))
}

// Whether the rows below `bottom`, and the planes in front of `front`, are as they were.
spec fn Slab.has_kept(self, setup: Setup, was: Slab, front: Int, bottom: Int) -> Bool {
  @first == was.first
    and @planes.size == was.planes.size
    and every x in @first..@first + @planes.size {
      every z in 0..setup.layout.region.z.end {
        (x >= front and z >= bottom) or identical(@row(setup, x, z), was.row(setup, x, z))
      }
    }
}
