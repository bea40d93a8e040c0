// The right answer, as a formula. Nothing here runs.
import ./simulation { silence }

// The sum of a cell's six neighbors.
pub spec fn total(front: F32, back: F32, left: F32, right: F32, below: F32, above: F32) -> F32 {
  ((front + back) + (left + right)) + (below + above)
}

// A cell's pressure one step ahead.
pub spec fn next(
  around: F32,
  now: F32,
  before: F32,
  open_faces: F32,
  gain: F32,
  coupling: F32,
) -> F32 {
  pull = coupling * (around - open_faces * now)
  ahead = before + gain * (2.0 * (now - before) + pull)
  if ahead.abs() < silence { 0.0 } else { ahead }
}
