// Compares the shapes of two sampled curves of power, whatever their energies.
import math
import ./numbers { halving_keeps_order }

// How much one sample's share of the energy differs between two profiles.
pub spec fn share_change(a: [F64], b: [F64], at: Int) -> F64 {
  if 0 <= at < min(a.size, b.size) {
    (a[at] / math.sum(a) - b[at] / math.sum(b)).abs()
  } else {
    0.0
  }
}

// The same, added up over the first `count` samples.
pub spec fn total_change(a: [F64], b: [F64], count: Int) -> F64 {
  if count <= 0 {
    0.0
  } else {
    total_change(a, b, count - 1) + share_change(a, b, count - 1)
  }
}

// The share of the energy that would have to move to turn one shape into the other, from 0 to 1.
// It's none if either is dark, and so has no shape.
pub fn shape_change(a: [F64], b: [F64]) -> F64? {
  require a.size == b.size

  claim (result is none) == (math.sum(a) == 0.0 or math.sum(b) == 0.0)

  // Energy that moves leaves one sample and arrives at another, so the total counts it twice.
  claim if result is some(change) { identical(change, total_change(a, b, a.size) / 2.0) }

  // No sample's change is missed, or canceled by another's.
  claim if result is some(change) and not change.is_nan() {
    every at in 0..a.size { share_change(a, b, at) / 2.0 <= change }
  }

  (total_a, total_b) = (math.sum(a), math.sum(b))
  if total_a == 0.0 or total_b == 0.0 { return none }

  var moved = 0.0
  for at in 0..a.size {
    invariant identical(moved, total_change(a, b, at))
    invariant moved.is_nan()
      or (moved >= 0.0 and every done in 0..at { share_change(a, b, done) <= moved })

    moved += (a[at] / total_a - b[at] / total_b).abs()
  }

  prove every at in 0..a.size {
    if not moved.is_nan() { share_change(a, b, at) / 2.0 <= moved / 2.0 }
  } by {
    halving_keeps_order(share_change(a, b, at), moved)
  }

  moved / 2.0
}
