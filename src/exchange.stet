// Where slabs meet between rounds. Once each has handed in its report, they all get new orders.
part proofs/exchange, proofs/any_order

import ./balance { Effort }
import ./slab { Halos, Plane, Recording, Round, Setup, Slab }
import ./space { Span }

// `planes` are the slab's core after the last round, and are otherwise empty.
pub data Report { recording: Recording, sent: Halos, loud: Span, planes: List<Plane> }

// `round` is none when the run is over. The results so far go to the first slab's thread.
pub data Orders {
  round: Round?,
  received: Halos = Halos {},
  recordings: List<Recording> = [],
  field: List<Plane> = [],
}

pub fn carry_out(setup: Setup, edit own: Slab, round: Round, take received: Halos) -> Report {
  spec is_ready = (old own).is_ready(setup, round, old received)
  spec kept = setup.kept(round.core)
  spec steps = round.first_step + round.depth
  claim if is_ready { result.recording.round == round and result.is_right(setup) }
  claim if is_ready and steps != setup.steps { own.is_run(setup, kept.start, kept.end, steps) }

  (recording, sent) = own.advance(setup, round, received)
  is_last = round.first_step + round.depth == setup.steps
  loud = own.find_loud(proof_only(setup), round)
  Report { recording, sent, loud, planes: if is_last { own.take_planes(round.core) } else { [] } }
}

// A slab has to know its next core as it starts a round, so the cuts are chosen a round ahead.
pub type Exchange {
  setup: ProofOnly<Setup>,
  hall: Span,
  depth: Int,
  steps: Int,
  loud: Span,
  steps_done: Int = 0,
  steps_ordered: Int = 0,
  cuts: List<Int>,
  next_cuts: List<Int>,
  paces: List<F64>,
  efforts: List<Effort>,
  reports: List<Report?>,
  orders: List<Orders?> = [],
  spare: List<Plane> = [],
}
  claim @hall == @setup.layout.region.x, @depth == @setup.plan.depth, @steps == @setup.steps
  claim @reports.size == @setup.plan.slabs, @paces.size == @reports.size
  claim are_cuts(@setup, @cuts), are_cuts(@setup, @next_cuts)
  // No cut moves by more than a halo's width.
  claim every k, cut in @cuts { cut - @depth <= @next_cuts[k] <= cut + @depth }
  claim 0 <= @steps_done <= @steps_ordered <= @steps

// Whether they cut the whole hall into slabs that can each fill both of their neighbors' halos.
spec fn are_cuts(setup: Setup, cuts: [Int]) -> Bool {
  cuts.size == setup.plan.slabs + 1
    and cuts[0] == 0
    and cuts[cuts.size - 1] == setup.layout.region.x.end
    and balance.are_apart(cuts, 2 * setup.plan.depth)
}

pub fn Exchange.new(setup: Setup) -> Exchange {
  claim identical(result.setup, setup), result.is_sound(), result.steps_done == 0
  claim result.orders.size == result.reports.size, every slot in result.reports { slot is none }
  claim every k, slot in result.orders {
    slot is some(orders) and result.is_planned(k, orders) and orders.is_bare()
  }

  (hall, slabs, depth) = (setup.layout.region.x, setup.plan.slabs, setup.plan.depth)
  loud = Span { start: setup.source.x, end: setup.source.x + 1 }

  // The slabs start out crowded around the source, since there's no work anywhere else.
  even = List.filled_by(slabs + 1, k => k * hall.end / slabs)

  wanted = balance.fair_cuts(loud.grown(depth * slabs, hall), List.filled(slabs, 1.0))
  cuts = balance.move_cuts(even, wanted, reach: hall.end, thinnest: 2 * depth)
  var exchange = Exchange {
    setup: proof_only(setup),
    hall,
    depth,
    steps: setup.steps,
    loud,
    cuts,
    next_cuts: cuts,
    paces: List.filled(slabs, 1.0),
    efforts: List.filled(slabs, Effort { planes: 0, time: 0s }),
    reports: List.filled_by(slabs, _ => none),
  }

  prove every x in 0..hall.end { setup.is_silent(x, 0) } by { slab.silent_at_first(setup, x) }
  exchange.orders = exchange.plan_round().map(orders => orders)
  exchange
}

fn piece(cuts: [Int], k: Int) -> Span { Span { start: cuts[k], end: cuts[k + 1] } }

fn Exchange.plan_round(edit self) -> List<Orders> {
  claim identical(self, Exchange {
    ..old self,
    steps_done: old @steps_ordered,
    steps_ordered: @steps_ordered,
    cuts: old @next_cuts,
    next_cuts: @next_cuts,
  })

  claim result.size == @reports.size, every orders in result { orders.is_bare() }
  claim if @setup.is_all_in(@loud, @steps_done) {
    every k, orders in result { @is_planned(k, orders) }
  }

  (first_step, depth) = (@steps_ordered, min(@depth, @steps - @steps_ordered))
  (@steps_done, @steps_ordered) = (first_step, first_step + depth)

  @cuts = @next_cuts
  wanted = balance.fair_cuts(@loud.grown(2 * @depth, @hall), @paces)
  @next_cuts = balance.move_cuts(@cuts, wanted, reach: balance.reach(@depth), thinnest: 2 * @depth)

  planned = List.filled_by(@reports.size, k => {
    (core, next_core) = (piece(@cuts, k), piece(@next_cuts, k))
    round = Round { first_step, depth, core, next_core, loud: @loud }
    Orders { round: if depth > 0 { round } else { none } }
  })

  prove if @setup.is_all_in(@loud, @steps_done) {
    every k, orders in planned { @is_planned(k, orders) }
  } by {
    prove every k in 0..planned.size { @is_planned(k, planned[k]) } by {
      if planned[k].round is some(round) { round_is_allowed(self, k, round) }
    }
  }

  planned
}

// Passes each slab's halos to its neighbors, and its results to the first slab's thread.
fn deliver(take reports: List<Report>, edit orders: [Orders], edit pool: List<Plane>) {
  proved require orders.size == reports.size,
    reports.size > 0,
    every next in orders { next.is_bare() }
  claim are_delivered(reports, reports.size, old orders, orders)
  claim every setup: Setup {
    if setup.are_planes(old pool)
        and every report in reports { setup.are_planes(report.sent.spare) } {
      setup.are_planes(pool)
    }
  }

  for k, report in take reports {
    Report { recording, sent, planes, .. } = take report
    Halos { front, back, spare } = take sent
    pool.append(spare)
    if k > 0 { orders[k - 1].received.back = front }
    if k + 1 < orders.size { orders[k + 1].received.front = back }
    orders[0].recordings.push(recording)
    orders[0].field.append(planes)
  }
}

// Gives spare planes to the slabs whose cores are shrinking.
fn share_spares(edit orders: [Orders], edit pool: List<Plane>) {
  claim every k, next in orders { next.has_spares_added((old orders)[k], old pool) }
  claim pool.size <= (old pool).size and identical(pool, (old pool)[..pool.size])

  for edit next in orders {
    invariant pool.size <= (old pool).size and identical(pool, (old pool)[..pool.size])

    wanted = next.round?.planes_given_up() else 0
    next.received.spare = pool.split_off(max(pool.size - wanted, 0))
  }
}

fn Exchange.start_next_round(edit self) {
  proved require every slot in @reports { slot is not none }
  claim identical(@setup, old @setup)
  claim if (old self).is_sound() { @is_sound() and @follows(old self) }

  spec was = self
  proof if was.is_sound() { loud_has_it_all(self) }
  balance.learn_paces(edit @paces, @efforts)
  var reports = List<Report>()
  for k, edit slot in @reports {
    invariant reports.size == k and every j in 0..k {
      @reports[j] is none and was.reports[j] is some(report) and identical(report, reports[j])
    }

    reports.push(slot.take() else panic("they're all in"))
  }

  var orders = @plan_round()
  spec all = reports
  deliver(reports, edit orders, edit @spare)
  spec delivered = orders
  share_spares(edit orders, edit @spare)
  proof if was.is_sound() {
    results_are_whole(@setup, all, was.cuts, was.steps_done, was.steps_ordered, delivered[0])
    prove orders[0].have_results(@setup, was.steps_done, was.steps_ordered)
    prove every k in 0..orders.size { @is_planned(k, orders[k]) }
    prove every k in 0..orders.size {
      orders[k].supply(
        @setup,
        @setup.kept(piece(was.cuts, k)).start,
        @setup.kept(piece(was.cuts, k)).end,
      )
    } by {
      if orders[k].round is some(round) { halos_fit(was, k, round, orders[k].received) }
    }
  }

  spec ready = orders
  @orders.clear()
  for k, next in take orders {
    invariant @orders.size == k
      and every j in 0..k { @orders[j] is some(each) and identical(each, ready[j]) }

    @orders.push(next)
  }
}

// `time` is how long the slab's thread has been busy since it took its orders.
pub fn Exchange.hand_in(edit self, index: Int, take report: Report, time: Duration) {
  // No proof follows a report from one thread to another, so this checks that it's the one that's
  // due.
  require @reports[index] is none, report.recording.round.first_step == @steps_done
  require report.recording.round.core == piece(@cuts, index)
  spec is_right = (old self).is_sound()
    and (old report).is_right(old @setup)
    and (old self).is_due(index, (old report).recording.round)
  spec is_last_in = every k, slot in old @reports { k == index or slot is not none }
  claim identical(@setup, old @setup)
  claim if is_right { @is_sound() }
  claim if is_right and is_last_in { @follows(old self) }
  claim if not is_last_in {
    identical(self, Exchange { ..old self, loud: @loud, efforts: @efforts, reports: @reports })
      and every k, slot in @reports {
        (slot is not none) == (k == index or (old @reports)[k] is not none)
      }
  }

  @loud = Span { start: min(@loud.start, report.loud.start), end: max(@loud.end, report.loud.end) }
  @efforts[index] = Effort { planes: max(@loud.grown(0, piece(@cuts, index)).size(), 0), time }
  @reports[index] = report
  if @reports.all(slot => slot is not none) { @start_next_round() }
}

pub fn Exchange.has_orders(self, index: Int) -> Bool { @orders[index] is not none }

pub fn Exchange.take_orders(edit self, index: Int) -> Orders {
  @orders[index].take() else panic("a slab waits for its orders")
}
