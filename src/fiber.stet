// Passive and amplifying fiber, by the symmetric split-step Fourier method.
import format { Flat }
import json { Json }
import math { tau }
import ./complex { Complex, rotation }
import ./grid { Grid, nm_per_thz }
import ./light { EdgeRule, Field, Invalid, Spectrum }
import ./numbers { Finite, NonNegative, Positive, halving_keeps_order }

pub data Fiber {
  length_m: Positive,
  beta2_ps2_per_km: Finite,
  gamma_per_w_km: NonNegative,
  beta3_ps3_per_km: Finite = 0.0,
  loss_db_per_km: NonNegative = 0.0,
}

pub data Amplifier {
  fiber: Flat<Fiber>,
  gain_db: NonNegative,     // For weak light, at a pump strength of 1.
  saturation_pj: Positive,  // The energy that halves the gain per meter.
  bandwidth_nm: Positive,   // The full width at half of the gain per meter.
}

// How finely a fiber is split.
pub data StepLimits { max_length_m: Positive = 0.1, max_phase_rad: Positive = 0.05 }

pub Fiber is Json
pub Amplifier is Json
pub StepLimits is Json

pub fn Fiber.transmit(
  self,
  take field: Field,
  grid: Grid,
  limits: StepLimits,
  rule: EdgeRule = :strict,
) -> Field {
  Medium.new(self, none, grid).propagate(field, grid, limits, rule)
}

pub fn Amplifier.transmit(
  self,
  take field: Field,
  grid: Grid,
  limits: StepLimits,
  pump: F64,
  rule: EdgeRule = :strict,
) -> Field {
  half_width_thz = @bandwidth_nm / nm_per_thz(grid.center_nm) / 2.0
  gain = Gain {
    unsaturated_per_m: exponent_of(pump * @gain_db) / @fiber.value.length_m,
    saturation_pj: @saturation_pj,
    shape: List.filled_by(
      grid.size,
      at => (-(grid.offset_thz(at) / half_width_thz).powi(2)).exp2(),
    ),
  }

  Medium.new(@fiber.value, gain, grid).propagate(field, grid, limits, rule)
}

// The natural logarithm of a ratio of powers.
fn exponent_of(decibels: F64) -> F64 { decibels * F64(10).ln() / 10.0 }

// `shape` is each frequency's share of the gain at the center.
data Gain { unsaturated_per_m: F64, saturation_pj: F64, shape: List<F64> }

fn Gain.per_m(self, energy_pj: F64) -> F64 {
  @unsaturated_per_m / (1.0 + energy_pj / @saturation_pj)
}

// A fiber as the solver needs it.
data Medium {
  length_m: F64,
  phase_per_m: List<F64>,   // For each frequency.
  max_delay_ps_per_m: F64,  // For any frequency in the window.
  kerr_per_w_m: F64,
  loss_per_m: F64,
  gain: Gain?,
}

fn Medium.new(fiber: Fiber, take gain: Gain?, grid: Grid) -> Medium {
  (beta2, beta3) = (fiber.beta2_ps2_per_km / 1000.0, fiber.beta3_ps3_per_km / 1000.0)
  max_omega = tau * grid.offset_thz(0).abs()
  Medium {
    phase_per_m: List.filled_by(grid.size, at => {
      omega = tau * grid.offset_thz(at)
      omega * omega * (beta2 / 2.0 + omega * beta3 / 6.0)
    }),
    max_delay_ps_per_m: max_omega * (beta2.abs() + max_omega * beta3.abs() / 2.0),
    kerr_per_w_m: fiber.gamma_per_w_km / 1000.0,
    loss_per_m: exponent_of(fiber.loss_db_per_km) / 1000.0,
    length_m: fiber.length_m,
    gain,
  }
}

fn Medium.propagate(
  self,
  take input: Field,
  grid: Grid,
  limits: StepLimits,
  rule: EdgeRule,
) -> Field {
  claim if light.check_edges failed _ { fails }

  // No step is longer than the designer allows, or than the fastest color needs to cross an edge.
  claim before Medium.linear_factors(_, _, half_m) {
    half_m <= limits.max_length_m / 2.0 and half_m <= grid.edge_ps() / @max_delay_ps_per_m / 2.0
  }

  // Each step has both windows checked, on the way to the time domain and on the way back.
  claim before Medium.linear_factors(_) {
    Spectrum.into_field.calls.size == Medium.linear_factors.calls.size
      and Field.into_spectrum.calls.size == Medium.linear_factors.calls.size + 1
  }

  // That goes for the last step too.
  claim if succeeds {
    Spectrum.into_field.calls.size >= Medium.linear_factors.calls.size
      and Field.into_spectrum.calls.size == Medium.linear_factors.calls.size + 1
  }

  var peak_w = peak_power(input.samples), remaining_m = @length_m
  var spectrum = input.into_spectrum(grid, rule)
  while remaining_m > 0.0 {
    // Darkness stays dark, and a loss that's enough to cause it may ask for billions more steps.
    energy_pj = spectrum.energy_pj(grid)
    if energy_pj == 0.0 {
      return Field { samples: List.filled(grid.size, complex.zero) }
    }

    step_m = min(remaining_m, @longest_step_m(peak_w, energy_pj, grid, limits))
    makes_progress = remaining_m - step_m < remaining_m
    if not makes_progress { fail Invalid.overflow }

    proof halving_keeps_order(step_m, limits.max_length_m)
    proof halving_keeps_order(step_m, grid.edge_ps() / @max_delay_ps_per_m)
    half_step = @linear_factors(spectrum, step_m / 2.0, grid)
    multiply(edit spectrum.samples, half_step)
    var field = spectrum.into_field(grid, rule)
    peak_w = peak_power(field.samples)
    apply_kerr(edit field.samples, @kerr_per_w_m * step_m)
    spectrum = field.into_spectrum(grid, rule)
    multiply(edit spectrum.samples, half_step)
    remaining_m -= step_m
  }

  spectrum.into_field(grid, rule)
}

// A step's length varies smoothly with the light. If a fiber were cut into a whole number of equal
// steps, that number could flip from trip to trip, and a steady pulse would seem to breathe.
fn Medium.longest_step_m(self, peak_w: F64, energy_pj: F64, grid: Grid, limits: StepLimits) -> F64 {
  claim result.is_nan()
    or (result <= limits.max_length_m and result <= grid.edge_ps() / @max_delay_ps_per_m)

  // Gain and loss may change the amplitude's logarithm as much as intensity may change its phase.
  gain_per_m = @gain?.per_m(energy_pj) else 0.0
  change_per_m = max(@kerr_per_w_m * peak_w, (gain_per_m + @loss_per_m) / 2.0)

  // No color may skip over the edge of the time window between two checks.
  across_edge_m = grid.edge_ps() / @max_delay_ps_per_m
  min(F64(limits.max_length_m), min(limits.max_phase_rad / change_per_m, across_edge_m))
}

// What dispersion, loss and gain multiply each frequency by, in either half of a step.
simd fn Medium.linear_factors(self, spectrum: Spectrum, half_m: F64, grid: Grid) -> List<Complex> {
  attenuation = (-@loss_per_m * half_m / 2.0).exp()
  var factors = List.filled(@phase_per_m.size, complex.zero)
  for at, phase in @phase_per_m { factors[at] = rotation(phase * half_m) * attenuation }

  if @gain is some(gain) {
    // Saturating by the energy in the middle of the step keeps the method second order.
    energy_pj = spectrum.energy_pj(grid)
    overlap =
      light.average(spectrum.samples, at => gain.shape[at]) else panic("darkness takes no steps")
    middle_pj = energy_pj * ((gain.per_m(energy_pj) * overlap - @loss_per_m) * half_m).exp()
    exponent = gain.per_m(middle_pj) * half_m / 2.0
    for at, edit factor in factors { factor = factor * (exponent * gain.shape[at]).exp() }
  }

  factors
}

simd fn multiply(edit samples: [Complex], factors: [Complex]) {
  require samples.size == factors.size

  for at, edit sample in samples { sample = sample * factors[at] }
}

simd fn apply_kerr(edit samples: [Complex], phase_per_w: F64) {
  for edit sample in samples { sample = sample * rotation(phase_per_w * sample.power()) }
}

fn peak_power(samples: [Complex]) -> F64 {
  var peak = 0.0
  for sample in samples {
    if sample.power() > peak { peak = sample.power() }
  }

  peak
}
