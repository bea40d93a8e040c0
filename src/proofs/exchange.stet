// What the reports and the orders should hold.
part of exchange

// In every round, whatever the clock said.
pub proof fn each_plane_has_one_owner(exchange: Exchange, x: Int) {
  require exchange.hall.has(x)

  spec slabs = exchange.reports.size
  claim any owner in 0..slabs {
    every k in 0..slabs { piece(exchange.cuts, k).has(x) == (k == owner) }
  }

  owner = owner_of(exchange.cuts, x, slabs - 1)
  prove every k in 0..slabs { piece(exchange.cuts, k).has(x) == (k == owner) } by {
    if k < owner { balance.cuts_rise(exchange.cuts, 1, k + 1, owner) }
    if k > owner { balance.cuts_rise(exchange.cuts, 1, owner + 1, k) }
  }
}

// The last slab up to `last` that starts at or before plane `x`.
spec fn owner_of(cuts: [Int], x: Int, last: Int) -> Int {
  require 0 <= last < cuts.size - 1, cuts[0] <= x < cuts[last + 1]
  decreases last
  claim 0 <= result <= last and cuts[result] <= x < cuts[result + 1]

  if cuts[last] <= x { last } else { owner_of(cuts, x, last - 1) }
}

// Whether it's the whole of what a slab should find in its round.
pub spec fn Report.is_right(self, setup: Setup) -> Bool {
  round = @recording.round
  (core, steps) = (round.core, round.first_step + round.depth)
  setup.is_complete(@recording)
    and setup.are_sent(round, @sent)
    and (every x in core.start..core.end { @loud.has(x) or setup.is_silent(x, steps) })
    and @planes.size == (if steps == setup.steps { core.end - core.start } else { 0 })
    and setup.is_run(@planes, core.start, steps)
}

// Whether it's slab `k`'s share of the round that's under way.
spec fn Exchange.is_due(self, k: Int, round: Round) -> Bool {
  0 <= k < @reports.size
    and round.depth > 0
    and round.first_step == @steps_done
    and round.first_step + round.depth == @steps_ordered
    and round.core == piece(@cuts, k)
    and round.next_core == piece(@next_cuts, k)
}

// Whether each report that's in is right, and is allowed for in `loud`.
spec fn Exchange.is_sound(self) -> Bool {
  @loud.has(@setup.source.x) and @setup.are_planes(@spare) and every k, slot in @reports {
    if slot is some(report) {
      report.is_right(@setup)
        and @is_due(k, report.recording.round)
        and @loud.start <= report.loud.start
        and report.loud.end <= @loud.end
    }
  }
}

// Whether they give slab `k` its share of the round that's under way, or say that the run is over.
spec fn Exchange.is_planned(self, k: Int, orders: Orders) -> Bool {
  if orders.round is some(round) {
    @is_due(k, round) and @setup.allows(round)
  } else {
    @steps_done == @steps
  }
}

// Whether they have just the planes that a slab lacks, if it has those from `start` up to `end`.
spec fn Orders.supply(self, setup: Setup, start: Int, end: Int) -> Bool {
  if @round is some(round) { setup.are_supplied(round, @received, start, end) }
}

// Whether they have each slab's recording of these steps, and the field if those were the last.
spec fn Orders.have_results(self, setup: Setup, first_step: Int, steps: Int) -> Bool {
  setup.are_complete(@recordings, first_step, steps - first_step)
    and if steps == setup.steps {
      @field.size == setup.layout.region.x.end and setup.is_run(@field, 0, steps)
    }
}

// Whether every slab has new orders, which are right for slabs that kept their cores in `was`.
spec fn Exchange.follows(self, was: Exchange) -> Bool {
  @steps_done == was.steps_ordered
    and @orders.size == @reports.size
    and was.reports.size == @reports.size
    and (every slot in @reports { slot is none })
    and every k, slot in @orders {
      kept = @setup.kept(piece(was.cuts, k))
      slot is some(orders)
        and @is_planned(k, orders)
        and orders.supply(@setup, kept.start, kept.end)
        and (k > 0 or orders.have_results(@setup, was.steps_done, was.steps_ordered))
    }
}

proof fn loud_has_it_all(exchange: Exchange) {
  require exchange.is_sound(), every slot in exchange.reports { slot is not none }
  claim exchange.setup.is_all_in(exchange.loud, exchange.steps_ordered)

  prove every x in 0..exchange.hall.end {
    exchange.loud.has(x) or exchange.setup.is_silent(x, exchange.steps_ordered)
  } by {
    prove exchange.reports[owner_of(exchange.cuts, x, exchange.reports.size - 1)] is some(report)
      and report.is_right(exchange.setup)
      and report.recording.round.core.has(x)
  }
}

// The cuts leave room for each slab's halos.
proof fn round_is_allowed(exchange: Exchange, k: Int, round: Round) {
  require exchange.is_due(k, round), round.depth <= exchange.depth
  require exchange.setup.is_all_in(round.loud, round.first_step)
  claim exchange.setup.allows(round)
}

proof fn cuts_leave_room(setup: Setup, cuts: [Int], k: Int) {
  require are_cuts(setup, cuts), 0 <= k < cuts.size
  claim if 0 < k < cuts.size - 1 {
    2 * setup.plan.depth <= cuts[k] <= setup.layout.region.x.end - 2 * setup.plan.depth
  }
}

// Slab `k` gets what its neighbors sent toward it, and that's what its next core lacks.
proof fn halos_fit(was: Exchange, k: Int, round: Round, received: Halos) {
  spec setup = was.setup

  require was.is_sound(), 0 <= k < was.reports.size, every slot in was.reports { slot is not none }
  require round.core == piece(was.next_cuts, k), round.first_step == was.steps_ordered
  require if k > 0 {
    was.reports[k - 1] is some(report) and identical(received.front, report.sent.back)
  } else {
    received.front.is_empty()
  }

  require if k + 1 < was.reports.size {
    was.reports[k + 1] is some(report) and identical(received.back, report.sent.front)
  } else {
    received.back.is_empty()
  }

  require setup.are_planes(received.spare), received.spare.size <= round.given_up()

  claim setup.are_supplied(
    round,
    received,
    setup.kept(piece(was.cuts, k)).start,
    setup.kept(piece(was.cuts, k)).end,
  )

  cuts_leave_room(setup, was.cuts, k)
  cuts_leave_room(setup, was.cuts, k + 1)
  cuts_leave_room(setup, was.next_cuts, k)
  cuts_leave_room(setup, was.next_cuts, k + 1)
}

// Whether these are right, and are every slab's report of the same steps, from front to back.
spec fn are_reports(
  setup: Setup,
  reports: [Report],
  cuts: [Int],
  first_step: Int,
  steps: Int,
) -> Bool {
  cuts.size == reports.size + 1
    and reports.size > 0
    and cuts[0] == 0
    and cuts[reports.size] == setup.layout.region.x.end
    and first_step < steps
    and every k, report in reports {
      round = report.recording.round
      report.is_right(setup)
        and round.core == piece(cuts, k)
        and round.first_step == first_step
        and round.first_step + round.depth == steps
    }
}

// Whether they have no planes and no results.
spec fn Orders.is_bare(self) -> Bool {
  @received.front.is_empty()
    and @received.back.is_empty()
    and @received.spare.is_empty()
    and @recordings.is_empty()
    and @field.is_empty()
}

// The planes of the first `count` reports.
spec fn planes_in(reports: [Report], count: Int) -> [Plane] {
  decreases max(count, 0)

  if 0 < count <= reports.size {
    planes_in(reports, count - 1) + reports[count - 1].planes
  } else {
    []
  }
}

spec fn Orders.has_gathered(self, reports: [Report], count: Int) -> Bool {
  count <= reports.size
    and @recordings.size == count
    and identical(@field, planes_in(reports, count))
    and every k, recording in @recordings { identical(recording, reports[k].recording) }
}

// Whether the first `count` reports have been passed on.
spec fn are_delivered(reports: [Report], count: Int, planned: [Orders], orders: [Orders]) -> Bool {
  count <= reports.size
    and orders.size == planned.size
    and orders.size > 0
    and orders[0].has_gathered(reports, count)
    and every k, next in orders {
      next.round == planned[k].round
        and (if 0 < k <= count {
          identical(next.received.front, reports[k - 1].sent.back)
        } else {
          next.received.front.is_empty()
        })
        and (if k + 1 < count {
          identical(next.received.back, reports[k + 1].sent.front)
        } else {
          next.received.back.is_empty()
        })
    }
}

// Whether they're `was`, with no more spare planes than their round can use, all from the pool.
spec fn Orders.has_spares_added(self, was: Orders, pool: [Plane]) -> Bool {
  @round == was.round
    and identical(@recordings, was.recordings)
    and identical(@field, was.field)
    and identical(@received.front, was.received.front)
    and identical(@received.back, was.received.back)
    and (if @round is some(round) { @received.spare.size <= round.given_up() })
    and every setup: Setup {
      if setup.are_planes(pool) { setup.are_planes(@received.spare) }
    }
}

proof fn field_is_whole(setup: Setup, reports: [Report], cuts: [Int], first_step: Int, count: Int) {
  require are_reports(setup, reports, cuts, first_step, setup.steps), 0 <= count <= reports.size
  decreases count
  claim planes_in(reports, count).size == cuts[count],
    setup.is_run(planes_in(reports, count), 0, setup.steps)

  if count > 0 { field_is_whole(setup, reports, cuts, first_step, count - 1) }
}

proof fn results_are_whole(
  setup: Setup,
  reports: [Report],
  cuts: [Int],
  first_step: Int,
  steps: Int,
  orders: Orders,
) {
  require are_reports(setup, reports, cuts, first_step, steps),
    orders.has_gathered(reports, reports.size)
  claim orders.have_results(setup, first_step, steps)

  if steps == setup.steps {
    field_is_whole(setup, reports, cuts, first_step, reports.size)
  }
}
