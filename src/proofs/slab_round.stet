// What a slab needs for a round, and what it has afterward.
part of slab

// Whether these are the planes from `first` on, after this many steps.
pub spec fn Setup.is_run(self, planes: [Plane], first: Int, steps: Int) -> Bool {
  every at, plane in planes { @is_plane_after(plane, first + at, steps) }
}

// Whether it has just the planes from `start` up to `end`, after this many steps.
pub spec fn Slab.is_run(self, setup: Setup, start: Int, end: Int, steps: Int) -> Bool {
  @first == start and @planes.size == end - start and setup.is_run(@planes, start, steps)
}

pub spec fn Round.given_up(self) -> Int {
  max(@next_core.start - @core.start, 0) + max(@core.end - @next_core.end, 0)
}

// Whether these planes, with a slab's own from `start` up to `end`, make up its core and halos.
pub spec fn Setup.are_supplied(self, round: Round, received: Halos, start: Int, end: Int) -> Bool {
  (held, steps) = (@with_halos(round.core, @plan.depth), round.first_step)
  start == held.start + received.front.size
    and end == held.end - received.back.size
    and @is_run(received.front, held.start, steps)
    and @is_run(received.back, end, steps)
    and @are_planes(received.spare)
    and received.spare.size <= round.given_up()
}

// Whether it has all that it needs for the round, once it's given these planes.
pub spec fn Slab.is_ready(self, setup: Setup, round: Round, received: Halos) -> Bool {
  setup.allows(round)
    and setup.is_run(@planes, @first, round.first_step)
    and setup.are_supplied(round, received, @first, @first + @planes.size)
}

// How many planes go to the slab in front after a round: its next halo, and any that it takes over.
pub spec fn Setup.sent_front(self, round: Round) -> Int {
  if round.core.start > 0 { round.next_core.start + @plan.depth - round.core.start } else { 0 }
}

pub spec fn Setup.sent_back(self, round: Round) -> Int {
  if round.core.end < @layout.region.x.end {
    round.core.end - round.next_core.end + @plan.depth
  } else {
    0
  }
}

// Whether these are what the neighbors need after the round.
pub spec fn Setup.are_sent(self, round: Round, sent: Halos) -> Bool {
  steps = round.first_step + round.depth
  sent.front.size == @sent_front(round)
    and @is_run(sent.front, round.core.start, steps)
    and sent.back.size == @sent_back(round)
    and @is_run(sent.back, round.core.end - sent.back.size, steps)
    and @are_planes(sent.spare)
}

// What a slab keeps between rounds is its core, and any wall beside it.
pub spec fn Setup.kept(self, core: Span) -> Held {
  length = @layout.region.x.end
  Held {
    start: if core.start > 0 { core.start } else { -1 },
    end: if core.end < length { core.end } else { length + 1 },
  }
}

// Whether it has room beside its core for the copies, and nothing past a wall.
spec fn Slab.has_room(self, setup: Setup, round: Round) -> Bool {
  (core, end) = (round.core, @first + @planes.size)
  (if core.start > 0 { @first <= core.start - setup.sent_front(round) } else { @first == -1 })
    and (if core.end < setup.layout.region.x.end {
      end >= core.end + setup.sent_back(round)
    } else {
      end == core.end + 1
    })
}

// Whether the rows below `top` of these planes are finished, and copied `shift` further back.
spec fn Slab.has_copies(
  self,
  setup: Setup,
  planes: Span,
  shift: Int,
  top: Int,
  steps: Int,
) -> Bool {
  every x in planes.start + shift..planes.end + shift {
    every z in 0..min(top, setup.layout.region.z.end) {
      identical(@row(setup, x, z), setup.row_after(x - shift, z, steps))
    }
  }
}

// Whether it differs from `was` only in that these rows of these planes were copied.
spec fn Slab.has_copied(
  self,
  setup: Setup,
  was: Slab,
  start: Int,
  end: Int,
  rows: Span,
  shift: Int,
) -> Bool {
  @first == was.first
    and @planes.size == was.planes.size
    and setup.are_planes(@planes)
    and every x in @first..@first + @planes.size {
      every z in 0..setup.layout.region.z.end {
        identical(
          @row(setup, x, z),
          was.row(setup, if start <= x - shift < end and rows.has(z) { x - shift } else { x }, z),
        )
      }
    }
}

// Whether these rows of one sheet are those of `from`, and nothing else has changed.
spec fn Setup.is_sheet_copied(
  self,
  from: [Vector],
  was: [Vector],
  plane: [Vector],
  rows: Span,
  sheet: Int,
) -> Bool {
  (start, end) = (@offset(rows.start, sheet), @offset(rows.end, sheet))
  is_same_outside(was, plane, start, end)
    and 0 <= start
    and end <= plane.size
    and end <= from.size
    and every at in start..end { identical(plane[at], from[at]) }
}

proof fn row_is_copied(
  setup: Setup,
  from: [Vector],
  was: [Vector],
  plane: [Vector],
  rows: Span,
  written: Int,
  z: Int,
  sheet: Int,
) {
  require 0 <= rows.start <= rows.end <= setup.layout.region.z.end,
    0 <= written <= 1,
    0 <= sheet <= 1
  require setup.layout.region.z.has(z), setup.is_sheet_copied(from, was, plane, rows, written)
  claim identical(
    setup.sheet_row(plane, z, sheet),
    setup.sheet_row(if sheet == written and rows.has(z) { from } else { was }, z, sheet),
  )
}

// Where a strip's wavefront starts.
spec fn Round.strip_start(self, bottom: Int, strip: Int) -> Wavefront {
  Wavefront { bottom, top: bottom + strip, lead: @core.start - @depth + 1, lag: 0 }
}

proof fn round_begins(setup: Setup, own: Slab, round: Round) {
  spec held = setup.with_halos(round.core, round.depth)

  require setup.allows(round),
    setup.are_planes(own.planes),
    own.first <= held.start,
    held.end <= own.first + own.planes.size
  require every x in held.start..held.end {
    setup.is_plane_after(own.plane(x), x, round.first_step)
  }

  claim own.is_at(setup, round, round.strip_start(0, setup.plan.strip))

  (at, steps) = (round.strip_start(0, setup.plan.strip), round.first_step)
  prove every x in held.start..held.end {
    every z in 0..setup.layout.region.z.end { own.row_is_at(setup, round, at, x, z) }
  } by {
    prove identical(own.row(setup, x, z), setup.row_after(x, z, steps))
    if 0 <= x < setup.layout.region.x.end {
      if round.silent_steps(x) > 0 {
        plane_stays_silent(setup, round.loud, steps, x, round.silent_steps(x))
        silent_row_is_zeros(setup, x, z, steps)
      }
    }
  }
}

// Finished rows are copied, and only onto rows that are spent.
proof fn copies_are_made(
  setup: Setup,
  was: Slab,
  own: Slab,
  round: Round,
  at: Wavefront,
  planes: Span,
  rows: Span,
  shift: Int,
  copied: Int,
) {
  spec steps = round.first_step + round.depth

  require setup.allows(round),
    was.is_at(setup, round, at),
    0 <= rows.start <= rows.end <= setup.layout.region.z.end
  require round.core.start <= planes.start <= planes.end <= round.core.end,
    rows.start <= max(copied, 0)
  require own.first <= planes.start + shift, planes.end + shift <= own.first + own.planes.size
  require 0 <= planes.start + shift, planes.end + shift <= setup.layout.region.x.end
  require own.has_copied(setup, was, planes.start, planes.end, rows, shift)
  require was.has_copies(setup, planes, shift, copied, steps)
  require every x in planes.start..planes.end {
    every z in rows.start..rows.end {
      round.steps_taken(at, x, z) == round.depth and round.is_spent(at, x + shift, z)
    }
  }

  claim own.is_at(setup, round, at), own.has_copies(setup, planes, shift, rows.end, steps)
}

proof fn round_ends(setup: Setup, own: Slab, round: Round, at: Wavefront) {
  require setup.allows(round),
    own.is_at(setup, round, at),
    at.bottom >= setup.layout.region.z.end + round.depth - 1

  spec kept = setup.kept(round.core)
  spec steps = round.first_step + round.depth
  claim setup.are_planes(own.planes),
    own.first <= kept.start,
    kept.end <= own.first + own.planes.size
  claim every x in kept.start..kept.end { setup.is_plane_after(own.plane(x), x, steps) }

  prove every x in kept.start..kept.end {
    every z in 0..setup.layout.region.z.end {
      identical(own.row(setup, x, z), setup.row_after(x, z, steps))
    }
  }
}

// Whether these are the core's planes that the two neighbors need.
spec fn Setup.are_outer(self, round: Round, for_front: Span, for_back: Span) -> Bool {
  for_front.start == round.core.start
    and for_front.end == round.core.start + @sent_front(round)
    and for_back.end == round.core.end
    and for_back.start == round.core.end - @sent_back(round)
}

// Whether the strips below `bottom` are done, and their finished rows are copied for the neighbors.
spec fn Slab.has_done_strips(
  self,
  setup: Setup,
  round: Round,
  for_front: Span,
  for_back: Span,
  bottom: Int,
) -> Bool {
  (top, steps) = (bottom - round.depth + 1, round.first_step + round.depth)
  @has_room(setup, round)
    and @is_at(setup, round, round.strip_start(bottom, setup.plan.strip))
    and @has_copies(setup, for_front, for_front.start - for_front.end, top, steps)
    and @has_copies(setup, for_back, for_back.end - for_back.start, top, steps)
}

// Whether these rows of the first `count` sheets are those of `from`, and the rest are as they
// were.
spec fn Setup.has_copied_sheets(
  self,
  from: [Vector],
  was: [Vector],
  plane: [Vector],
  rows: Span,
  count: Int,
) -> Bool {
  @is_plane(plane) and every z in 0..@layout.region.z.end {
    every sheet in 0..2 {
      source = if sheet < count and rows.has(z) { from } else { was }
      identical(@sheet_row(plane, z, sheet), @sheet_row(source, z, sheet))
    }
  }
}

proof fn sheet_is_copied(
  setup: Setup,
  from: [Vector],
  first: [Vector],
  was: [Vector],
  plane: [Vector],
  rows: Span,
  written: Int,
) {
  require 0 <= rows.start <= rows.end <= setup.layout.region.z.end, 0 <= written <= 1
  require setup.has_copied_sheets(from, first, was, rows, written),
    setup.is_sheet_copied(from, was, plane, rows, written)
  claim setup.has_copied_sheets(from, first, plane, rows, written + 1)

  still_a_plane(setup, was, plane, rows, written)
  prove every z in 0..setup.layout.region.z.end {
    every sheet in 0..2 {
      source = if sheet == written and rows.has(z) { from } else { was }
      identical(setup.sheet_row(plane, z, sheet), setup.sheet_row(source, z, sheet))
    }
  } by {
    row_is_copied(setup, from, was, plane, rows, written, z, sheet)
  }
}
