// The sampled light, against time or against frequency, and the watch on both windows' edges.
//
// The signs are those of Agrawal's Nonlinear Fiber Optics: a field is a sum of e^(-i omega t).
import json { Json }
import math { tau }
import ./complex { Complex, rotation }
import ./grid { Grid, edges_per_window }

// A sample's squared magnitude is its power in watts.
pub data Field { samples: List<Complex> }

// It's scaled so that its squared magnitudes have the same sum as its field's.
pub data Spectrum { samples: List<Complex> }

// Why a run can't be trusted.
pub type Invalid = time_edge | frequency_edge | overflow

pub Invalid is Json

// What may be at an edge. Every check is strict unless it's told otherwise, which only happens when
// a failed trip is tried again.
pub type EdgeRule = strict | excuses_faint_light

// Light has reached the edge once the two edges of a window hold more than this share of it.
const max_edge_share = 1e-4

pub fn total_power(samples: [Complex]) -> F64 { math.sum_of(samples, sample => sample.power()) }

fn edge_power(samples: [Complex]) -> F64 {
  width = samples.size / edges_per_window
  total_power(samples[..width]) + total_power(samples[samples.size - width..])
}

pub spec fn is_clear_of_edges(samples: [Complex]) -> Bool {
  total = total_power(samples)
  first = total_power(samples[..samples.size / 16])
  last = total_power(samples[samples.size - samples.size / 16..])
  total.is_finite() and first + last <= 1e-4 * total
}

pub spec fn is_under_one_photon(samples: [Complex], grid: Grid) -> Bool {
  total_power(samples) * grid.sample_ps() < grid.photon_pj()
}

pub spec fn obeys_edge_rule(samples: [Complex], grid: Grid, rule: EdgeRule) -> Bool {
  is_clear_of_edges(samples)
    or (rule is :excuses_faint_light
      and total_power(samples).is_finite()
      and is_under_one_photon(samples, grid))
}

// Light is faint if all of it, whose samples add up to `total_w`, is less than one photon.
pub fn is_faint(total_w: F64, grid: Grid) -> Bool { total_w * grid.sample_ps() < grid.photon_pj() }

fn check_edges(samples: [Complex], edge: Invalid, grid: Grid, rule: EdgeRule) {
  claim succeeds == obeys_edge_rule(samples, grid, rule)

  total = total_power(samples)
  if not total.is_finite() { fail Invalid.overflow }
  is_clear = edge_power(samples) <= max_edge_share * total
  is_excused = rule is :excuses_faint_light and is_faint(total, grid)
  if not is_clear and not is_excused { fail edge }
}

fn Field.check(self, grid: Grid, rule: EdgeRule) { check_edges(@samples, :time_edge, grid, rule) }

fn Spectrum.check(self, grid: Grid, rule: EdgeRule) {
  check_edges(@samples, :frequency_edge, grid, rule)
}

pub fn Field.check_both_windows(self, grid: Grid, rule: EdgeRule) {
  claim if succeeds {
    obeys_edge_rule(@samples, grid, rule)
      and obeys_edge_rule(@into_spectrum(grid, rule).samples, grid, rule)
  }

  _ = (copy self).into_spectrum(grid, rule)
}

pub fn Field.energy_pj(self, grid: Grid) -> F64 { total_power(@samples) * grid.sample_ps() }
pub fn Spectrum.energy_pj(self, grid: Grid) -> F64 { total_power(@samples) * grid.sample_ps() }

pub fn Field.powers_w(self) -> List<F64> {
  claim every power in result { not power < 0.0 }

  @samples.map(sample => sample.power())
}

// Multiplies the energy by `ratio`.
pub fn Field.scaled(self, ratio: F64) -> Field {
  Field { samples: @samples.map(sample => sample * ratio.sqrt()) }
}

// Both conversions check both windows, so light is watched at every step inside a fiber too.
pub fn Field.into_spectrum(take self, grid: Grid, rule: EdgeRule = :strict) -> Spectrum {
  claim if succeeds {
    obeys_edge_rule(old @samples, grid, rule) and obeys_edge_rule(result.samples, grid, rule)
  }

  @check(grid, rule)
  spectrum = @into_spectrum_unchecked(grid)
  spectrum.check(grid, rule)
  spectrum
}

fn Field.into_spectrum_unchecked(take self, grid: Grid) -> Spectrum {
  var samples = take @samples
  scale_alternating(edit samples)
  grid.plan.transform(edit samples)
  Spectrum { samples }
}

pub fn Spectrum.into_field(take self, grid: Grid, rule: EdgeRule = :strict) -> Field {
  claim if succeeds {
    obeys_edge_rule(old @samples, grid, rule) and obeys_edge_rule(result.samples, grid, rule)
  }

  @check(grid, rule)
  field = @into_field_unchecked(grid)
  field.check(grid, rule)
  field
}

// This is only for shaping noise, before it enters the cavity, and for measuring.
pub fn Spectrum.into_field_unchecked(take self, grid: Grid) -> Field {
  var samples = take @samples
  conjugate(edit samples)
  grid.plan.transform(edit samples)
  conjugate(edit samples)
  scale_alternating(edit samples)
  Field { samples }
}

// The scale makes the transform keep energy, and the signs put zero frequency in the middle.
simd fn scale_alternating(edit samples: [Complex]) {
  scale = 1.0 / F64(samples.size).sqrt()
  for at, edit sample in samples {
    sample = sample * if at % 2 == 0 { scale } else { -scale }
  }
}

simd fn conjugate(edit samples: [Complex]) {
  for edit sample in samples { sample = sample.conjugate() }
}

// The average of a quantity over the samples, weighted by their power. It's none in the dark.
pub fn average(samples: [Complex], value_at: fn(Int) -> F64) -> F64? {
  total = total_power(samples)
  if total == 0.0 { return none }
  var sum = 0.0
  for at, sample in samples { sum += sample.power() * value_at(at) }
  sum / total
}

// Moves the time window so that the light's center of energy is in its middle. A pulse that only
// drifts then keeps its place and its shape. The window moves by at most an edge's width at a
// time, so that no light can skip the edge and wrap around unseen.
pub fn Field.centered(take self, grid: Grid, rule: EdgeRule = :strict) -> Field {
  claim if check_edges failed _ { fails }

  var remaining_ps = average(@samples, at => grid.time_ps(at)) else return self
  if not remaining_ps.is_finite() { fail Invalid.overflow }

  var field = self
  while remaining_ps != 0.0 {
    move_ps = remaining_ps.clamp(-grid.edge_ps(), grid.edge_ps())
    field = field.into_spectrum(grid, rule).moved(move_ps, grid).into_field(grid, rule)
    remaining_ps -= move_ps
  }

  field
}

// The same light, in a time window that starts `later_ps` later.
fn Spectrum.moved(take self, later_ps: F64, grid: Grid) -> Spectrum {
  for at, edit sample in @samples {
    sample = sample * rotation(-tau * grid.offset_thz(at) * later_ps)
  }

  self
}

// The same for a field. It's only for measuring, so its edges aren't checked.
pub fn Field.moved_unchecked(self, later_ps: F64, grid: Grid) -> Field {
  (copy self).into_spectrum_unchecked(grid).moved(later_ps, grid).into_field_unchecked(grid)
}
