// How far each plane in a window's ring has got, partway through a round.
part of tiled

spec fn Job.slot(self, z: Int) -> Int {
  if @loaded.z.start <= z < @loaded.z.end {
    (z - @loaded.z.start) % @layout.ring_planes
  } else {
    @layout.ring_planes
  }
}

spec fn Job.plane(self, moment: [F32], z: Int) -> [F32] {
  table_row(moment, @layout.plane_size, @slot(z))
}

// Whether each plane of the ring has its border, and the plane after them is all zeros.
spec fn is_clean(layout: Layout, moment: [F32]) -> Bool {
  opaque

  zeros = table_row(moment, layout.plane_size, layout.ring_planes)
  moment.size == (layout.ring_planes + 1) * layout.plane_size
    and is_zeros(zeros)
    and zeros.size == layout.plane_size
    and every slot in 0..layout.ring_planes {
      is_bordered(layout, table_row(moment, layout.plane_size, slot))
    }
}

proof fn zeros_are_clean(layout: Layout, moment: [F32]) {
  require is_zeros(moment), moment.size == (layout.ring_planes + 1) * layout.plane_size
  claim is_clean(layout, moment)
}

// Whether only plane `z` has changed, and it still has its border.
spec fn Job.is_rewritten(self, was: [F32], moment: [F32], z: Int) -> Bool {
  is_only_change(was, moment, @layout.plane_size, @slot(z))
    and is_bordered(@layout, @plane(moment, z))
}

// The ring is long enough that no plane is overwritten while it's needed.
proof fn other_planes_are_kept(job: Job, was: [F32], moment: [F32], z: Int) {
  require job.is_sound(),
    job.loaded.z.start <= z < job.loaded.z.end,
    is_clean(job.layout, was),
    job.is_rewritten(was, moment, z)
  claim is_clean(job.layout, moment)
  claim every other in z - job.round.depth - 1..z + job.round.depth + 2 {
    other == z or identical(job.plane(moment, other), job.plane(was, other))
  }

  (size, ring) = (job.layout.plane_size, job.layout.ring_planes)
  prove every slot in 0..ring + 1 {
    slot == job.slot(z) or identical(table_row(moment, size, slot), table_row(was, size, slot))
  }
}

// How many steps plane `z` has taken, just before step `step` of the pass that loads `newest`. Step
// 0 is the loading, so this is below 0 for a plane that hasn't come in.
spec fn Job.steps_taken(self, newest: Int, step: Int, z: Int) -> Int {
  outside = max(max(@core.z.start - z, z - @core.z.end + 1), 0)
  min(@round.depth - outside, newest - z - if newest - z < step { 0 } else { 1 })
}

// Whether the window has plane `z` after this many of the round's steps, and a step earlier.
spec fn Job.has_plane(self, work: Window, z: Int, taken: Int) -> Bool {
  (margin, steps) = (@round.depth - taken, @round.first_step + taken)
  (now, before) = if taken % 2 == 0 {
    (work.moments[0], work.moments[1])
  } else {
    (work.moments[1], work.moments[0])
  }

  @holds(@plane(now, z), margin, z, steps)
    and @holds(@plane(before, z), min(margin + 1, @round.depth), z, steps - 1)
}

// Whether each plane that's still needed is right for the steps that it has taken.
spec fn Job.is_at(self, work: Window, newest: Int, step: Int) -> Bool {
  opaque

  is_clean(@layout, work.moments[0])
    and is_clean(@layout, work.moments[1])
    and every z in max(@loaded.z.start, newest - @round.depth - 1)..@loaded.z.end {
      @steps_taken(newest, step, z) < 0 or @has_plane(work, z, @steps_taken(newest, step, z))
    }
}

proof fn plane_has_come_in(job: Job, was: Window, work: Window, newest: Int) {
  require job.is_sound(),
    job.is_at(was, newest, 0),
    job.loaded.z.start <= newest < job.loaded.z.end,
    job.has_plane(work, newest, 0)
  require every moment in 0..2 {
    is_only_change(
      was.moments[moment],
      work.moments[moment],
      job.layout.plane_size,
      job.slot(newest),
    )
  }

  claim job.is_at(work, newest, 1)

  other_planes_are_kept(job, was.moments[0], work.moments[0], newest)
  other_planes_are_kept(job, was.moments[1], work.moments[1], newest)
}

// Whether no plane takes a step between these two points.
spec fn Job.is_idle(self, newest: Int, step: Int, later: Int, later_step: Int) -> Bool {
  newest <= later and every z in @loaded.z.start..@loaded.z.end {
    max(@steps_taken(newest, step, z), -1) == max(@steps_taken(later, later_step, z), -1)
  }
}

proof fn window_moves_on(
  job: Job,
  work: Window,
  newest: Int,
  step: Int,
  later: Int,
  later_step: Int,
) {
  require job.is_at(work, newest, step), job.is_idle(newest, step, later, later_step)
  claim job.is_at(work, later, later_step)
}

// Whether plane `newest - step` is due for that step.
spec fn Job.is_due(self, newest: Int, step: Int) -> Bool {
  z = newest - step
  1 <= step <= @round.depth
    and @loaded.z.start <= z < @loaded.z.end
    and @core.z.start - (@round.depth - step) <= z < @core.z.end + (@round.depth - step)
}

// Each plane that a step reads has had the step before, and still has it.
proof fn plane_is_ready(job: Job, work: Window, newest: Int, step: Int, z: Int) {
  require job.is_sound(),
    job.is_at(work, newest, step),
    job.is_due(newest, step),
    (z - (newest - step)).abs() <= 1

  spec margin = job.round.depth - step + 1
  spec steps = job.round.first_step + step - 1
  claim job.holds(job.plane(work.moments[(step + 1) % 2], z), margin, z, steps)
  claim z != newest - step or job.holds(job.plane(work.moments[step % 2], z), margin, z, steps - 1)

  unfold job.is_at(work, newest, step)
  if job.loaded.z.start <= z < job.loaded.z.end {
    // A window keeps two steps, so it has this one if the plane is no more than a step ahead.
    prove step - 1 <= job.steps_taken(newest, step, z) <= step
  }
}

proof fn plane_has_stepped(job: Job, was: Window, work: Window, newest: Int, step: Int) {
  spec z = newest - step

  require job.is_sound(), job.is_at(was, newest, step), job.is_due(newest, step)
  require identical(work.moments[(step + 1) % 2], was.moments[(step + 1) % 2])
  require is_only_change(
    was.moments[step % 2],
    work.moments[step % 2],
    job.layout.plane_size,
    job.slot(z),
  )
  require job.holds(
    job.plane(work.moments[step % 2], z),
    job.round.depth - step,
    z,
    job.round.first_step + step,
  )

  claim job.is_at(work, newest, step + 1), job.has_plane(work, z, step)

  other_planes_are_kept(job, was.moments[step % 2], work.moments[step % 2], z)
}

// Whether they're in this core, in order of height, and each is at its seat.
spec fn are_placed(problem: Problem, core: Region, microphones: [Microphone]) -> Bool {
  (every microphone in microphones {
    core.has(microphone.cell) and problem.seats.get(microphone.seat) == microphone.cell
  }) and is_in_order(microphones)
}

spec fn are_same_seats(was: [Microphone], microphones: [Microphone]) -> Bool {
  microphones.size == was.size and every at, microphone in microphones {
    microphone.seat == was[at].seat and microphone.cell == was[at].cell
  }
}

// Whether each microphone has a sample for just the steps that its plane has taken.
spec fn Job.has_recorded(self, microphones: [Microphone], newest: Int, step: Int) -> Bool {
  every microphone in microphones {
    wave.is_recording(
      @problem,
      microphone.cell,
      microphone.samples,
      @round.first_step + max(@steps_taken(newest, step, microphone.cell.z), 0),
    )
  }
}

// Whether it's `was`, with one more sample if it's in plane `z`.
spec fn Microphone.has_heard(self, was: Microphone, layout: Layout, z: Int, plane: [F32]) -> Bool {
  @seat == was.seat
    and @cell == was.cell
    and identical(
      @samples,
      if @cell.z == z {
        was.samples + [layout.value(plane, @cell.x, @cell.y)]
      } else {
        was.samples
      },
    )
}

// Whether the patch has the round's results for its planes below `top`.
spec fn Job.has_stored(self, patch: Patch, top: Int) -> Bool {
  steps = @round.first_step + @round.depth
  patch.core == @core
    and @is_stored(patch.now, top, steps)
    and @is_stored(patch.before, top, steps - 1)
}

spec fn Job.is_stored(self, field: [F32], top: Int, steps: Int) -> Bool {
  field.size == @core.cell_count() and every index, found in field {
    @core.cell_at(index).z >= top
      or identical(found, wave.pressure_at(@problem, @core, index, steps))
  }
}

proof fn plane_is_stored(
  job: Job,
  plane: [F32],
  margin: Int,
  z: Int,
  steps: Int,
  was: [F32],
  field: [F32],
) {
  require job.is_sound(),
    margin >= 0,
    job.holds(plane, margin, z, steps),
    job.is_stored(was, z, steps)
  require job.layout.has_stored(plane, z, job.core, job.core.y.end, was, field)
  claim job.is_stored(field, z + 1, steps)
}

// Whether they're the microphones of this core, with a sample for each of these steps.
spec fn are_recorded(
  problem: Problem,
  core: Region,
  microphones: [Microphone],
  steps: Int,
) -> Bool {
  are_placed(problem, core, microphones) and every microphone in microphones {
    wave.is_recording(problem, microphone.cell, microphone.samples, steps)
  }
}

proof fn step_is_recorded(
  job: Job,
  was: [Microphone],
  microphones: [Microphone],
  plane: [F32],
  newest: Int,
  step: Int,
) {
  spec z = newest - step
  spec margin = job.round.depth - step

  require job.is_sound(),
    job.is_due(newest, step),
    job.holds(plane, margin, z, job.round.first_step + step)
  require are_placed(job.problem, job.core, was),
    job.has_recorded(was, newest, step),
    microphones.size == was.size
  require every at, microphone in microphones {
    microphone.has_heard(was[at], job.layout, z, plane)
  }

  claim job.has_recorded(microphones, newest, step + 1)
}
