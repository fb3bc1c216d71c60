// Decides when the output has stopped changing.
import json { Json }
import ./numbers { Count, Fraction }
import ./shape_comparison { shape_change, share_change }
import ./snapshot { Snapshot }

pub data Settling {
  hold_trips: Count = 100,
  max_trips: Count = 2000,
  energy_tolerance: Fraction = 1e-4,
  shape_tolerance: Fraction = 1e-4,
  faintest_pulse: Fraction = 0.01,  // As a share of the brightest pulse's peak power.
} where hold_trips < max_trips, "max_trips must be more than hold_trips"

pub Settling is Json

pub spec fn is_unchanged(earlier: Snapshot, later: Snapshot, settling: Settling) -> Bool {
  later.pulses == earlier.pulses
    and later.powers_w.size == earlier.powers_w.size
    and later.spectrum_pj_per_thz.size == earlier.spectrum_pj_per_thz.size
    and (later.energy_pj - earlier.energy_pj).abs() <= settling.energy_tolerance * earlier.energy_pj
    and shape_change(earlier.powers_w, later.powers_w) is some(in_time)
    and in_time <= settling.shape_tolerance
    and shape_change(earlier.spectrum_pj_per_thz, later.spectrum_pj_per_thz) is some(in_color)
    and in_color <= settling.shape_tolerance
}

// Between two trips that count as alike, no moment and no color has gained or lost more of the
// energy than twice the tolerance.
pub proof fn no_change_is_overlooked(earlier: Snapshot, later: Snapshot, settling: Settling) {
  require is_unchanged(earlier, later, settling)

  claim every at in 0..later.powers_w.size {
    share_change(earlier.powers_w, later.powers_w, at) / 2.0 <= settling.shape_tolerance
  }

  claim every at in 0..later.spectrum_pj_per_thz.size {
    share_change(earlier.spectrum_pj_per_thz, later.spectrum_pj_per_thz, at) / 2.0
      <= settling.shape_tolerance
  }
}

// Every trip after `start` was like that one, and there have been enough of them.
pub spec fn has_held_since(trips: [Snapshot], start: Int, settling: Settling) -> Bool {
  0 <= start < trips.size - settling.hold_trips
    and every later in start + 1..trips.size { is_unchanged(trips[start], trips[later], settling) }
}

// Each trip is compared with the first of its streak, and not with the trip before, so that a slow
// creep can't pass for a steady pulse.
pub type Hold {
  pub readonly settling: Settling,
  pub readonly held_trips: Size = 0,
  pub readonly seen: ProofOnly<List<Snapshot>> = proof_only([]),
  reference: Snapshot? = none,
}
  claim if @reference is some(reference) {
    start = @seen.size - 1 - @held_trips
    start >= 0
      and identical(reference, @seen[start])
      and every later in start + 1..@seen.size { is_unchanged(reference, @seen[later], @settling) }
  } else {
    @held_trips == 0 and @seen.size == 0
  }

pub fn Hold.new(settling: Settling) -> Hold { Hold { settling } }

// Takes the next trip's output, and returns whether it has now held for long enough.
pub fn Hold.observe(edit self, output: Snapshot) -> Bool {
  claim identical(@seen, old @seen + [output]) and identical(@settling, old @settling)
  claim result == has_held_since(@seen, @seen.size - 1 - @held_trips, @settling)

  // The wait only starts again if the output has changed.
  claim if (old @seen).size > 0
      and is_unchanged((old @seen)[(old @seen).size - 1 - old @held_trips], output, @settling) {
    @held_trips == old @held_trips + 1
  }

  @seen = proof_only(@seen + [output])
  if @reference is some(reference) and @settling.accepts(reference, output) {
    @held_trips += 1
  } else {
    @reference = output
    @held_trips = 0
  }

  @held_trips >= @settling.hold_trips
}

fn Settling.accepts(self, reference: Snapshot, output: Snapshot) -> Bool {
  claim result == is_unchanged(reference, output, self)

  if output.pulses != reference.pulses { return false }
  in_time = shape_change(reference.powers_w, output.powers_w) else return false
  in_color =
    shape_change(reference.spectrum_pj_per_thz, output.spectrum_pj_per_thz) else return false
  output.energy_pj.is_near(reference.energy_pj, @energy_tolerance * reference.energy_pj)
    and in_time <= @shape_tolerance
    and in_color <= @shape_tolerance
}
