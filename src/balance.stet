// Moves the cuts between slabs so that the threads finish a round together. They differ because
// solid rows take no work, because the first one also saves the results, and because cores aren't
// equally fast. Where the cuts are never changes the results.
//
// Slab `k` owns the planes from `cuts[k]` up to `cuts[k + 1]`.
import ./space { Span, max_cells }

// How much of a thread's pace comes from its latest round.
const responsiveness = 0.3

// How far a cut may move in a round. That keeps up with the wave, and takes few spare planes.
pub fn reach(depth: Int) -> Int { depth.ceil_div(2) }

// What a thread did in a round.
pub data Effort { planes: Int, time: Duration }

// Updates each thread's pace, which is 1 for an average thread.
pub fn learn_paces(edit paces: [F64], efforts: [Effort]) {
  rates: List<F64?> = efforts.map(effort => {
    if effort.planes == 0 or effort.time <= 0s { return none }
    F64(effort.planes) / effort.time.float_seconds()
  })

  measured = rates.filter_map(rate => rate)
  for k, rate in rates {
    latest = if rate is some(known) { known * F64(measured.size) / measured.sum() } else { 1.0 }
    paces[k] += responsiveness * (latest - paces[k])
  }
}

// The cuts that share these planes by pace.
pub fn fair_cuts(planes: Span, paces: [F64]) -> List<Int> {
  total = paces.sum()
  List.filled_by(paces.size + 1, k => {
    share = (F64(planes.size()) * paces[..k].sum() / total).round()
    planes.start + share.to_int_clamped(0, planes.size())
  })
}

// Whether every slab is at least this thick. A slab that has no neighbors needn't be.
pub spec fn are_apart(cuts: [Int], thinnest: Int) -> Bool {
  cuts.size == 2 or every k in 1..cuts.size { cuts[k] - cuts[k - 1] >= thinnest }
}

pub proof fn cuts_rise(cuts: [Int], thinnest: Int, from: Int, to: Int) {
  require every k in 1..cuts.size { cuts[k] - cuts[k - 1] >= thinnest }
  require 0 <= from <= to < cuts.size
  decreases to - from
  claim cuts[to] - cuts[from] >= (to - from) * thinnest

  if from < to { cuts_rise(cuts, thinnest, from, to - 1) }
}

// Moves each inner cut toward the one that's wanted, by at most `reach`, and leaves every slab at
// least `thinnest` planes thick.
pub fn move_cuts(cuts: [Int], wanted: [Int], reach: Int, thinnest: Int) -> List<Int> {
  require cuts.size >= 2, wanted.size == cuts.size, reach >= 0, thinnest >= 1
  proved require are_apart(cuts, thinnest),
    cuts[0] == 0,
    0 < cuts[cuts.size - 1] <= max_cells,
    reach <= max_cells
  claim never panics
  claim result.size == cuts.size, result[0] == cuts[0], result[cuts.size - 1] == cuts[cuts.size - 1]
  claim every k in 0..cuts.size { cuts[k] - reach <= result[k] <= cuts[k] + reach }
  claim if cuts.size > 2 {
    every k in 1..cuts.size { result[k] - result[k - 1] >= thinnest }
  }

  last = cuts.size - 1
  var moved: List<Int> = [cuts[0]]
  proof if last > 1 { cuts_rise(cuts, thinnest, 0, last) }
  for k in 1..last {
    invariant if last > 1 {
      0 <= moved[k - 1] <= min(cuts[k - 1] + reach, cuts[last] - (last - k + 1) * thinnest)
    }

    invariant every j in 1..k { moved[j] - moved[j - 1] >= thinnest }

    proof { cuts_rise(cuts, thinnest, k, last) }

    lowest = max(cuts[k] - reach, moved[k - 1] + thinnest)
    highest = min(cuts[k] + reach, cuts[last] - (last - k) * thinnest)
    moved.push(wanted[k].clamp(lowest, highest))
  }

  moved.push(cuts[last])
  moved
}
