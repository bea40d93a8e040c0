// The default solver, and the fastest. It gives each thread one of slab.stet's slabs for the whole
// run.
//
// A round takes about a millisecond in a small hall, and waking a sleeping thread can take a good
// part of that. So the threads stay awake, and poll for their next orders.
import cores
import tasks
import ./exchange { Exchange, Orders }
import ./slab { Halos, Setup, Slab }
import ./solver { Solver }
import ./space { Span }

pub locked port Meeting = Exchange { hand_in, has_orders, take_orders }

// After this many polls a thread naps between them, in case the one that it's waiting for needs its
// core.
const eager_polls = 10_000
const nap = 50us

// Returns none if the run was canceled.
fn wait_for_orders(index: Int) -> Orders? {
  var polls = 0
  while not Meeting.has_orders(index) {
    if tasks.sleep(if polls < eager_polls { 0s } else { nap }) is not :woke { return none }
    polls += 1
  }

  Meeting.take_orders(index)
}

// One thread's part in a run. The first is the solver that the results come from.
pub type Worker {
  setup: read Setup,
  index: Int,
  own: Slab,
  orders: Orders,
  ordered_at: MonotonicTime,
}

fn Worker.new(setup: Setup, index: Int) -> Worker {
  orders = Meeting.take_orders(index)
  core = orders.round?.core else panic("a run has at least one step")
  Worker { setup, index, own: Slab(setup, core), orders, ordered_at: Clock.monotonic() }
}

// Does a round, and waits for the other slabs to finish it. Returns false if it couldn't.
fn Worker.take_turn(edit self) -> Bool {
  // It hands in at most one report, as itself, and only then takes its own next orders.
  claim Meeting.hand_in.calls.size <= 1, Meeting.take_orders.calls.size <= 1
  claim before Meeting.hand_in(index, report, _) {
    index == old @index and last exchange.carry_out returned made and identical(made, report)
  }

  claim before Meeting.take_orders(index) { index == old @index and Meeting.hand_in called }

  round = @orders.round else return false
  received = replace(edit @orders.received, Halos {})
  report = exchange.carry_out(@setup, edit @own, round, received)
  Meeting.hand_in(@index, report, Clock.monotonic() - @ordered_at)
  @orders = wait_for_orders(@index) else return false
  @ordered_at = Clock.monotonic()
  true
}

pub Worker is Solver {
  fn advance(edit self, edit samples: List<F32>) {
    if @take_turn() { @setup.merge(@orders.recordings, edit samples) }
  }

  fn copy_field(self, rows: Span, z: Int, edit bytes: [u8]) {
    @setup.copy_field(@orders.field, rows, z, edit bytes)
  }
}

// Calls `lead` with a solver that the other threads keep up with. If it fails, they stop. The
// caller provides a new `Meeting`.
pub fn solve<E: Copy>(setup: Setup, lead: concurrent fn(take Worker) fails E) {
  cores.each(setup.plan.slabs, index => {
    var worker = Worker(setup, index)
    if index == 0 {
      lead(worker)
    } else {
      while worker.take_turn() {}
    }
  })
}
