// Where slabs meet between rounds. Once each has handed in its report, they all get new orders.
import ./balance { Effort }
import ./slab { Halos, Plane, Recording, Round, Setup, Slab }
import ./space { Span }

// `planes` are the slab's core after the last round, and are otherwise empty.
pub data Report { recording: Recording, sent: Halos, loud: Span, planes: List<Plane> }

// `round` is none when the run is over. The results so far go to the first slab's thread.
pub data Orders {
  round: Round?,
  received: Halos = Halos {},
  recordings: List<Recording> = [],
  field: List<Plane> = [],
}

pub fn carry_out(setup: Setup, edit own: Slab, round: Round, take received: Halos) -> Report {
  (recording, sent) = own.advance(setup, round, received)
  is_last = round.first_step + round.depth == setup.steps
  loud = own.find_loud(proof_only(setup), round)
  Report { recording, sent, loud, planes: if is_last { own.take_planes(round.core) } else { [] } }
}

// A slab has to know its next core as it starts a round, so the cuts are chosen a round ahead.
pub type Exchange {
  setup: ProofOnly<Setup>,
  hall: Span,
  depth: Int,
  steps: Int,
  loud: Span,
  steps_ordered: Int = 0,
  cuts: List<Int>,
  next_cuts: List<Int>,
  paces: List<F64>,
  efforts: List<Effort>,
  reports: List<Report?>,
  orders: List<Orders?> = [],
  spare: List<Plane> = [],
}
  claim @hall == @setup.layout.region.x, @depth == @setup.plan.depth, @steps == @setup.steps
  claim @reports.size == @setup.plan.slabs, @paces.size == @reports.size
  claim are_cuts(@setup, @cuts), are_cuts(@setup, @next_cuts)
  // No cut moves by more than a halo's width.
  claim every k, cut in @cuts { cut - @depth <= @next_cuts[k] <= cut + @depth }
  claim 0 <= @steps_ordered <= @steps

// Whether they cut the whole hall into slabs that can each fill both of their neighbors' halos.
spec fn are_cuts(setup: Setup, cuts: [Int]) -> Bool {
  cuts.size == setup.plan.slabs + 1
    and cuts[0] == 0
    and cuts[cuts.size - 1] == setup.layout.region.x.end
    and balance.are_apart(cuts, 2 * setup.plan.depth)
}

// In every round, whatever the clock said.
pub proof fn each_plane_has_one_owner(exchange: Exchange, x: Int) {
  require exchange.hall.has(x)

  spec slabs = exchange.reports.size
  claim any owner in 0..slabs {
    every k in 0..slabs { piece(exchange.cuts, k).has(x) == (k == owner) }
  }

  owner = owner_of(exchange.cuts, x, slabs - 1)
  prove every k in 0..slabs { piece(exchange.cuts, k).has(x) == (k == owner) } by {
    if k < owner { balance.cuts_rise(exchange.cuts, 1, k + 1, owner) }
    if k > owner { balance.cuts_rise(exchange.cuts, 1, owner + 1, k) }
  }
}

// The last slab up to `last` that starts at or before plane `x`.
spec fn owner_of(cuts: [Int], x: Int, last: Int) -> Int {
  require 0 <= last < cuts.size - 1, cuts[0] <= x < cuts[last + 1]
  decreases last
  claim 0 <= result <= last and cuts[result] <= x < cuts[result + 1]

  if cuts[last] <= x { last } else { owner_of(cuts, x, last - 1) }
}

pub fn Exchange.new(setup: Setup) -> Exchange {
  (hall, slabs, depth) = (setup.layout.region.x, setup.plan.slabs, setup.plan.depth)
  loud = Span { start: setup.source.x, end: setup.source.x + 1 }

  // The slabs start out crowded around the source, since there's no work anywhere else.
  even = List.filled_by(slabs + 1, k => k * hall.end / slabs)
  prove balance.are_apart(even, 2 * depth) by {
    if slabs > 1 {
      prove every k in 1..slabs + 1 {
        k * hall.end / slabs - (k - 1) * hall.end / slabs >= 2 * depth
      }
    }
  }

  wanted = balance.fair_cuts(loud.grown(depth * slabs, hall), List.filled(slabs, 1.0))
  cuts = balance.move_cuts(even, wanted, reach: hall.end, thinnest: 2 * depth)
  var exchange = Exchange {
    setup: proof_only(setup),
    hall,
    depth,
    steps: setup.steps,
    loud,
    cuts,
    next_cuts: cuts,
    paces: List.filled(slabs, 1.0),
    efforts: List.filled(slabs, Effort { planes: 0, time: 0s }),
    reports: List.filled_by(slabs, _ => none),
  }

  exchange.orders = exchange.plan_round().map(orders => orders)
  exchange
}

fn piece(cuts: [Int], k: Int) -> Span { Span { start: cuts[k], end: cuts[k + 1] } }

fn Exchange.plan_round(edit self) -> List<Orders> {
  (first_step, depth) = (@steps_ordered, min(@depth, @steps - @steps_ordered))
  @steps_ordered += depth

  @cuts = @next_cuts
  wanted = balance.fair_cuts(@loud.grown(2 * @depth, @hall), @paces)
  @next_cuts = balance.move_cuts(@cuts, wanted, reach: balance.reach(@depth), thinnest: 2 * @depth)

  List.filled_by(@reports.size, k => {
    (core, next_core) = (piece(@cuts, k), piece(@next_cuts, k))
    round = Round { first_step, depth, core, next_core, loud: @loud }
    Orders { round: if depth > 0 { round } else { none } }
  })
}

// `time` is how long the slab's thread has been busy since it took its orders.
pub fn Exchange.hand_in(edit self, index: Int, take report: Report, time: Duration) {
  @loud = Span { start: min(@loud.start, report.loud.start), end: max(@loud.end, report.loud.end) }
  @efforts[index] = Effort { planes: max(@loud.grown(0, piece(@cuts, index)).size(), 0), time }
  @reports[index] = report
  if @reports.any(slot => slot is none) { return }

  balance.learn_paces(edit @paces, @efforts)
  var orders = @plan_round()
  for k in 0..@reports.size {
    Report { recording, sent, planes, .. } = @reports[k].take() else panic("they're all in")
    Halos { front, back, spare } = take sent
    @spare.append(spare)
    if k > 0 { orders[k - 1].received.back = front }
    if k + 1 < orders.size { orders[k + 1].received.front = back }
    orders[0].recordings.push(recording)
    orders[0].field.append(planes)
  }

  for edit next in orders {
    wanted = next.round?.planes_given_up() else 0
    next.received.spare = @spare.split_off(max(@spare.size - wanted, 0))
  }

  @orders.clear()
  for next in take orders { @orders.push(next) }
}

pub fn Exchange.has_orders(self, index: Int) -> Bool { @orders[index] is not none }

pub fn Exchange.take_orders(edit self, index: Int) -> Orders {
  @orders[index].take() else panic("a slab waits for its orders")
}
