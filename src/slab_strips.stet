// The order in which a round visits a slab's rows.
part of slab

// The rows of a strip, in the step that's `lag` after a round's first.
fn leaning(strip: Span, lag: Int, height: Int) -> Span {
  Span { start: (strip.start - lag).clamp(0, height), end: (strip.end - lag).clamp(0, height) }
}

// One step of a round, within one strip. `to_fetch` is its share of bringing in each new plane.
data Stage { lag: Int, planes: Span, rows: Span, to_fetch: Span }

fn Setup.stages(self, round: Round, strip: Span) -> List<Stage> {
  spec first_lag = max(strip.start - @layout.region.z.end + 1, 0)
  claim result.size == max(min(strip.end, round.depth) - first_lag, 0)
  claim every at, stage in result { stage.lag == first_lag + at }
  claim if strip.start < strip.end {
    every stage in result { @is_stage(round, strip, stage) }
  }

  (region, height) = (@layout.region, @layout.region.z.end)
  lowest = max(strip.start - round.depth, 0)
  used = (min(strip.end + 1, height) - lowest) * @layout.row_size
  share = used.ceil_div(max(round.depth / 2, 1))

  var stages = List<Stage>()
  for lag in max(strip.start - height + 1, 0)..min(strip.end, round.depth) {
    valid = valid_region(Region { ..region, x: round.core }, round.depth - 1 - lag, region)

    // Even lags fetch the strip's part of one sheet, and odd lags that of the other.
    (sheet, done) = (@row_start(lowest, lag), lag / 2 * share)
    stages.push(Stage {
      lag,
      // Sound moves by at most a plane in a step, and silence with silence around it stays silent.
      planes: round.loud.grown(lag + 1, valid.x),
      rows: leaning(strip, lag, height),
      to_fetch: Span { start: sheet + min(done, used), end: sheet + min(done + share, used) },
    })
  }

  stages
}

// Does a stage's step in the plane that's its lag behind `lead`, if it has work there.
inline fn Slab.take_stage(
  edit self,
  setup: Setup,
  round: Round,
  strip: ProofOnly<Span>,
  stage: Stage,
  lead: Int,
  seats: Int,
  edit samples: [F32],
) {
  spec from = wavefront(strip, lead, stage.lag)
  spec to = wavefront(strip, lead, stage.lag + 1)
  spec is_ready = setup.allows(round)
    and setup.is_stage(round, strip, stage)
    and (old self).is_at(setup, round, from)
    and setup.has_samples(round, from, old samples)
    and seats == setup.owned(round.core)
  claim if is_ready {
    @is_at(setup, round, to) and @has_kept(setup, old self, lead - stage.lag, stage.rows.start)
  }

  claim if is_ready { setup.has_samples(round, to, samples) }

  (x, rows, step) = (lead - stage.lag, stage.rows, round.first_step + stage.lag)
  if not stage.planes.has(x) { return }

  proof if is_ready { stage_is_ready(setup, self, round, strip, stage, lead) }
  @advance_rows(setup, x, rows, step, Upcoming { x: lead + 2, vectors: stage.to_fetch })
  proof if is_ready {
    stage_is_done(setup, old self, self, round, strip, stage, lead)
  }

  // Only a seat's owner records it.
  if round.core.has(x) {
    @record(setup, round.core, x, rows, step, edit samples.chunk(stage.lag, seats))
  }

  proof if is_ready {
    stage_is_recorded(setup, round, strip, stage, lead, old samples, samples)
  }
}

// Moves a strip's wavefront on. At each of the `leads`, the round's first step is done in that
// plane, and each later step is one plane and one row behind the one before it. So whatever a step
// reads is ready, what it overwrites isn't needed, and only `depth + 2` planes have to be in cache.
fn Slab.advance_strip(
  edit self,
  setup: Setup,
  round: Round,
  strip: Span,
  leads: Span,
  edit samples: [F32],
) {
  spec is_ready = setup.allows(round)
    and 0 <= strip.start < strip.end
    and strip.start < setup.layout.region.z.end + round.depth - 1
    and leads.start <= leads.end
    and (old self).is_at(setup, round, wavefront(strip, leads.start, 0))
    and setup.has_samples(round, wavefront(strip, leads.start, 0), old samples)
  claim if is_ready {
    @is_at(setup, round, wavefront(strip, leads.end, 0))
      and setup.has_samples(round, wavefront(strip, leads.end, 0), samples)
  }

  claim if is_ready {
    @has_kept(setup, old self, leads.start - round.depth + 1, strip.start - round.depth + 1)
  }

  (region, seats) = (setup.layout.region, setup.microphones_in(round.core).size)
  reached = round.loud.grown(round.depth, region.x)
  stages = setup.stages(round, strip)
  first = min(max(leads.start, reached.start), leads.end)
  end = max(min(leads.end, reached.end + round.depth), first)
  spec first_lag = max(strip.start - region.z.end + 1, 0)
  proof if is_ready {
    moves_on(
      setup,
      self,
      samples,
      round,
      wavefront(strip, leads.start, 0),
      wavefront(strip, first, 0),
    )
  }

  for lead in first..end {
    invariant if is_ready {
      @is_at(setup, round, wavefront(strip, lead, 0))
        and setup.has_samples(round, wavefront(strip, lead, 0), samples)
    }

    proof if is_ready { empty_lags_are_idle(setup, round, strip, lead) }

    for at, stage in stages {
      invariant if is_ready {
        @is_at(setup, round, wavefront(strip, lead, first_lag + at))
          and setup.has_samples(round, wavefront(strip, lead, first_lag + at), samples)
      }

      invariant if is_ready {
        @has_kept(setup, old self, leads.start - round.depth + 1, strip.start - round.depth + 1)
      }

      @take_stage(setup, round, proof_only(strip), stage, lead, seats, edit samples)
    }
  }

  proof if is_ready { silent_leads_are_idle(setup, round, strip, end, leads.end) }
}

// Takes one strip of rows through a round. `for_front` and `for_back` are the planes that the
// neighbors need. They're copied as soon as they're finished, while they're still in cache.
inline fn Slab.finish_strip(
  edit self,
  setup: Setup,
  round: Round,
  strip: Span,
  for_front: Span,
  for_back: Span,
  edit samples: [F32],
) {
  spec is_ready = setup.allows(round)
    and setup.are_outer(round, for_front, for_back)
    and 0 <= strip.start < setup.layout.region.z.end + round.depth - 1
    and strip.end == strip.start + setup.plan.strip
    and (old self).has_done_strips(setup, round, for_front, for_back, strip.start)
    and setup.has_samples(round, round.strip_start(strip.start, setup.plan.strip), old samples)
  claim if is_ready {
    @has_done_strips(setup, round, for_front, for_back, strip.end)
  }

  claim if is_ready {
    setup.has_samples(round, round.strip_start(strip.end, setup.plan.strip), samples)
  }

  (core, last_lag) = (round.core, round.depth - 1)
  finished = leaning(strip, last_lag, setup.layout.region.z.end)
  (pause, end) = (for_front.end + last_lag, core.end + last_lag)

  @advance_strip(
    setup,
    round,
    strip,
    Span { start: core.start - last_lag, end: pause },
    edit samples,
  )
  spec paused = self

  @copy_rows(setup, for_front, finished, -for_front.size())
  proof if is_ready {
    copies_are_made(
      setup,
      paused,
      self,
      round,
      wavefront(strip, pause, 0),
      for_front,
      finished,
      -for_front.size(),
      strip.start - last_lag,
    )
  }

  @advance_strip(setup, round, strip, Span { start: pause, end }, edit samples)
  spec ended = self
  prove if is_ready { setup.are_planes(@planes) }

  @copy_rows(setup, for_back, finished, for_back.size())
  proof if is_ready {
    copies_are_made(
      setup,
      ended,
      self,
      round,
      wavefront(strip, end, 0),
      for_back,
      finished,
      for_back.size(),
      strip.start - last_lag,
    )
  }
}
