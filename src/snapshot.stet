// The light that left the tap on one round trip, as instruments would see it.
import json { Json }
import math
import ./grid { Grid, nm_per_thz }
import ./light { EdgeRule, Field, Invalid }
import ./pedestal
import ./profile
import ./pulse_count

pub data Snapshot {
  energy_pj: F64,
  pulses: Int,
  powers_w: List<F64>,  // Centered in the time window.
  spectrum_pj_per_thz: List<F64>,
  field: Field,  // The light itself, which gives both curves between their samples.
}

pub fn Snapshot.of(
  take output: Field,
  grid: Grid,
  faintest_pulse: F64,
  rule: EdgeRule = :strict,
) -> Snapshot {
  // Every measurement is of this light, once it's centered.
  claim if succeeds {
    seen = (old output).centered(grid, rule)
    colors = seen.into_spectrum(grid, rule).samples
    identical(result.field, seen)
      and identical(result.energy_pj, seen.energy_pj(grid))
      and identical(result.powers_w, seen.samples.map(sample => sample.power()))
      and identical(
        result.spectrum_pj_per_thz,
        colors.map(sample => sample.power() * (grid.sample_ps() / grid.sample_thz())),
      )
  }

  claim if succeeds {
    result.pulses == pulse_count.count_pulses(result.powers_w, faintest_pulse)
  }

  claim if succeeds {
    (result.pulses >= 2) == pulse_count.has_two_pulses(result.powers_w, faintest_pulse)
  }

  field = output.centered(grid, rule)
  energy_pj = field.energy_pj(grid)
  powers_w = field.powers_w()

  // The count is only proved right for powers that aren't negative.
  prove pulse_count.has_no_negative(powers_w)
  pulses = pulse_count.count_pulses(powers_w, faintest_pulse)

  density = grid.sample_ps() / grid.sample_thz()
  spectrum_pj_per_thz =
    (copy field).into_spectrum(grid, rule).samples.map(sample => sample.power() * density)
  is_finite = energy_pj.is_finite() and math.sum(spectrum_pj_per_thz).is_finite()
  if not is_finite { fail Invalid.overflow }

  Snapshot { energy_pj, pulses, powers_w, spectrum_pj_per_thz, field }
}

// This close to the smallest F64, samples lose their digits, and a second pulse could round to 0.
pub fn Snapshot.has_underflowed(self) -> Bool {
  least = min(@energy_pj, min(profile.peak(@powers_w), profile.peak(@spectrum_pj_per_thz)))
  least < F64.smallest_normal() / F64.epsilon()
}

// The figures for a data sheet. Widths are full widths at half maximum.
pub data Figures {
  duration_ps: F64,
  energy_pj: F64,
  peak_w: F64,
  pedestal_share: F64,
  center_nm: F64,  // Midway between the spectrum's half-maximum points.
  bandwidth_nm: F64,
  bandwidth_thz: F64,
  time_bandwidth_product: F64,
  separate_peaks: Bool = false,  // The spectrum falls below half maximum within the bandwidth.
}

pub Figures is Json { omits_defaults = true }

pub fn Snapshot.figures(self, grid: Grid) -> Figures {
  pulse = profile.measure_hump(@powers_w, at => @field.power_between(at))
  duration_ps = pulse.half_power.width() * grid.sample_ps()

  spectrum = profile.measure_spread(@spectrum_pj_per_thz, at => @spectrum_between(at, grid))
  band = spectrum.half_power
  bandwidth_thz = band.width() * grid.sample_thz()
  center_nm = grid.wavelength_nm(grid.offset_thz(0) + band.middle() * grid.sample_thz())
  Figures {
    duration_ps,
    energy_pj: @energy_pj,
    peak_w: pulse.peak,
    pedestal_share: pedestal.share(@field, grid),
    center_nm,
    bandwidth_nm: bandwidth_thz * nm_per_thz(center_nm),
    bandwidth_thz,
    time_bandwidth_product: duration_ps * bandwidth_thz,
    separate_peaks: spectrum.has_separate_peaks,
  }
}

fn Snapshot.spectrum_between(self, position: F64, grid: Grid) -> F64 {
  @field.spectrum_power_between(position) * (grid.sample_ps() / grid.sample_thz())
}
