// What each seat should hear, and how much of it has been recorded.
part of slab

// A cell's pressure after this many steps.
pub spec fn Setup.pressure(self, cell: Cell, steps: Int) -> F32 {
  @pressure_at(cell.x, cell.y, cell.z, steps)
}

pub spec fn Setup.pressure_at(self, x: Int, y: Int, z: Int, steps: Int) -> F32 {
  @vector(x, z, y % @layout.row_size, steps).get(y / @layout.row_size) else 0.0
}

// Whether it has one sample for each seat, which is its pressure after this many steps.
pub spec fn Setup.is_heard(self, row: [F32], steps: Int) -> Bool {
  opaque

  row.size == @seats.size
    and every seat, cell in @seats { identical(row[seat], @pressure(cell, steps)) }
}

// Whether it has just one row for each of `count` steps from `first_step`, with what was heard.
pub spec fn Setup.are_heard(self, samples: [F32], first_step: Int, count: Int) -> Bool {
  samples.size == count * @seats.size and every lag in 0..count {
    @is_heard(table_row(samples, @seats.size, lag), first_step + lag + 1)
  }
}

// How many microphones are in front of plane `x`.
spec fn Setup.count_before(self, x: Int) -> Int { @microphones_before.get(x) else 0 }

spec fn Setup.owned(self, core: Span) -> Int { @count_before(core.end) - @count_before(core.start) }

// Whether `row` has this step's sample for each of the core's microphones whose cell has taken it.
spec fn Setup.has_row(self, round: Round, at: Wavefront, row: [F32], lag: Int) -> Bool {
  row.size == @owned(round.core) and every index, sample in row {
    @microphones.get(@count_before(round.core.start) + index) is some(microphone)
      and (lag >= round.steps_taken(at, microphone.cell.x, microphone.cell.z)
        or identical(sample, @pressure(microphone.cell, round.first_step + lag + 1)))
  }
}

spec fn Setup.has_samples(self, round: Round, at: Wavefront, samples: [F32]) -> Bool {
  opaque

  samples.size == round.depth * @owned(round.core) and every lag in 0..round.depth {
    @has_row(round, at, table_row(samples, @owned(round.core), lag), lag)
  }
}

// Whether it has every step of its round, for each seat in its core.
pub spec fn Setup.is_complete(self, recording: Recording) -> Bool {
  opaque

  (round, seats) = (recording.round, @owned(recording.round.core))
  0 <= round.core.start < round.core.end <= @layout.region.x.end and every lag in 0..round.depth {
    row = table_row(recording.samples, seats, lag)
    row.size == seats and every index, sample in row {
      @microphones.get(@count_before(round.core.start) + index) is some(microphone)
        and identical(sample, @pressure(microphone.cell, round.first_step + lag + 1))
    }
  }
}

// Whether these are complete recordings of the same steps, whose cores follow on and fill the hall.
pub spec fn Setup.are_complete(self, recordings: [Recording], first_step: Int, depth: Int) -> Bool {
  recordings.size > 0
    and depth > 0
    and recordings[0].round.core.start == 0
    and recordings[recordings.size - 1].round.core.end == @layout.region.x.end
    and (every k in 1..recordings.size {
      recordings[k - 1].round.core.end == recordings[k].round.core.start
    })
    and every recording in recordings {
      @is_complete(recording)
        and recording.round.first_step == first_step
        and recording.round.depth == depth
    }
}

proof fn moves_on(
  setup: Setup,
  own: Slab,
  samples: [F32],
  round: Round,
  from: Wavefront,
  to: Wavefront,
) {
  require own.is_at(setup, round, from),
    setup.has_samples(round, from, samples),
    setup.is_idle(round, from, to)
  claim own.is_at(setup, round, to), setup.has_samples(round, to, samples)
}

// A seat in a plane that's skipped keeps its zeros, which is what it hears.
proof fn samples_begin(setup: Setup, round: Round, samples: [F32]) {
  require setup.allows(round), samples.size == round.depth * setup.owned(round.core)
  require every sample in samples { identical(sample, F32(0)) }
  claim setup.has_samples(round, round.strip_start(0, setup.plan.strip), samples)

  (at, seats) = (round.strip_start(0, setup.plan.strip), setup.owned(round.core))
  prove every lag in 0..round.depth {
    setup.has_row(round, at, table_row(samples, seats, lag), lag)
  } by {
    prove every index in 0..seats {
      cell = setup.microphones[setup.count_before(round.core.start) + index].cell
      lag >= round.steps_taken(at, cell.x, cell.z)
        or identical(F32(0), setup.pressure(cell, round.first_step + lag + 1))
    } by {
      cell = setup.microphones[setup.count_before(round.core.start) + index].cell
      stays_silent(
        setup,
        round.loud,
        round.first_step,
        cell.x,
        cell.z,
        cell.y % setup.layout.row_size,
        lag + 1,
      )
    }
  }
}

// Whether `row` is `was`, with new samples for the core's microphones in these rows of plane `x`.
spec fn Setup.is_recorded(
  self,
  core: Span,
  x: Int,
  rows: Span,
  step: Int,
  was: [F32],
  row: [F32],
) -> Bool {
  row.size == was.size and every index, sample in row {
    @microphones.get(@count_before(core.start) + index) is some(microphone)
      and identical(
        sample,
        if microphone.cell.x == x and rows.has(microphone.cell.z) {
          @pressure(microphone.cell, step + 1)
        } else {
          was[index]
        },
      )
  }
}

proof fn stage_is_recorded(
  setup: Setup,
  round: Round,
  strip: Span,
  stage: Stage,
  lead: Int,
  was: [F32],
  samples: [F32],
) {
  spec seats = setup.owned(round.core)
  spec x = lead - stage.lag

  require setup.allows(round),
    setup.is_stage(round, strip, stage),
    stage.planes.start <= x < stage.planes.end
  require setup.has_samples(round, wavefront(strip, lead, stage.lag), was),
    is_only_change(was, samples, seats, stage.lag)
  require if round.core.start <= x < round.core.end {
    setup.is_recorded(
      round.core,
      x,
      stage.rows,
      round.first_step + stage.lag,
      table_row(was, seats, stage.lag),
      table_row(samples, seats, stage.lag),
    )
  } else {
    identical(samples, was)
  }

  claim setup.has_samples(round, wavefront(strip, lead, stage.lag + 1), samples)

  (from, to) = (wavefront(strip, lead, stage.lag), wavefront(strip, lead, stage.lag + 1))
  unfold setup.has_samples(round, from, was)
}

proof fn samples_end(setup: Setup, recording: Recording, at: Wavefront) {
  spec round = recording.round

  require setup.allows(round),
    setup.has_samples(round, at, recording.samples),
    at.bottom >= setup.layout.region.z.end + round.depth - 1

  claim setup.is_complete(recording)
}

// Whether `row` has this step's sample for each of the first `count` microphones.
spec fn Setup.has_merged(self, row: [F32], count: Int, steps: Int) -> Bool {
  row.size == @seats.size and every index, microphone in @microphones {
    index >= count or identical(row[microphone.seat], @pressure(microphone.cell, steps))
  }
}

pub proof fn samples_follow_on(
  setup: Setup,
  earlier: [F32],
  samples: [F32],
  steps: Int,
  more: Int,
) {
  require steps >= 0,
    more >= 0,
    earlier.size <= samples.size,
    identical(samples[..earlier.size], earlier)
  require setup.are_heard(earlier, 0, steps), setup.are_heard(samples[earlier.size..], steps, more)
  claim setup.are_heard(samples, 0, steps + more)
}
