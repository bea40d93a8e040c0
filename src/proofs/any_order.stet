// Puts the claims about slabs together, into one about a whole run. The program doesn't call this:
// in slab_threads.stet, its threads make the same calls.
part of exchange

// Slab `index` gets a turn, if it has orders, and says that its round took this long.
pub data Turn { index: Int, time: Duration }

pub data Results { samples: List<F32>, field: List<Plane> }

// Runs the slabs in any order, and with any times. Returns none if the turns run out first.
pub fn run_in_any_order(setup: Setup, turns: [Turn]) -> Results? {
  require setup.steps > 0
  claim if result is some(found) {
    setup.are_heard(found.samples, 0, setup.steps)
      and found.field.size == setup.layout.region.x.end
      and setup.is_run(found.field, 0, setup.steps)
  }

  var meeting = Exchange(setup), samples = List<F32>()
  var slabs = List.filled_by(setup.plan.slabs, k => Slab(setup, piece(meeting.cuts, k)))
  spec var merged = 0
  for turn in turns {
    invariant identical(meeting.setup, setup), meeting.is_sound()
    invariant slabs.size == meeting.reports.size, meeting.orders.size == meeting.reports.size
    invariant every k, own in slabs { meeting.is_in_step(k, own) }
    invariant merged >= 0, setup.are_heard(samples, 0, merged), meeting.has_results_from(merged)

    index = turn.index
    if not meeting.has_orders(index) { continue }
    spec waiting = meeting
    prove waiting.is_in_step(index, slabs[index])
    Orders { round, received, recordings, field } = meeting.take_orders(index)
    if index == 0 {
      spec earlier = samples
      setup.merge(recordings, edit samples)
      proof if merged < meeting.steps_done {
        slab.samples_follow_on(setup, earlier, samples, merged, meeting.steps_done - merged)
      }

      spec merged = meeting.steps_done
      if round is none { return Results { samples, field } }
    }

    next = round else continue
    spec taken = meeting
    report = carry_out(setup, edit slabs[index], next, received)
    meeting.hand_in(index, report, turn.time)
    prove every k in 0..slabs.size { meeting.is_in_step(k, slabs[k]) } by {
      cases every other, slot in taken.reports { other == index or slot is not none }
    }
  }

  none
}

// Whether slab `k` is ready for any orders that are waiting for it, and has kept its core if it has
// reported.
spec fn Exchange.is_in_step(self, k: Int, own: Slab) -> Bool {
  require 0 <= k < @reports.size, k < @orders.size

  kept = @setup.kept(piece(@cuts, k))
  if @orders[k] is some(orders) {
    @reports[k] is none
      and @is_planned(k, orders)
      and if orders.round is some(round) { own.is_ready(@setup, round, orders.received) }
  } else {
    @reports[k] is none
      or @steps_ordered == @steps
      or own.is_run(@setup, kept.start, kept.end, @steps_ordered)
  }
}

// Whether any steps that are done, after the first `merged`, are waiting for the first slab's
// thread.
spec fn Exchange.has_results_from(self, merged: Int) -> Bool {
  require @orders.size > 0

  if @orders[0] is some(orders) {
    (merged == 0 and @steps_done == 0 and orders.recordings.is_empty())
      or orders.have_results(@setup, merged, @steps_done)
  } else {
    merged == @steps_done
  }
}
