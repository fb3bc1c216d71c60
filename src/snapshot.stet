// The light that left the tap on one round trip, as instruments would see it.
import math
import ./grid { Grid }
import ./light { EdgeRule, Field, Invalid }
import ./profile
import ./pulse_count

pub data Snapshot {
  energy_pj: F64,
  pulses: Int,
  powers_w: List<F64>,  // Centered in the time window.
  spectrum_pj_per_thz: List<F64>,
  field: Field,  // The light itself, which gives both curves between their samples.
}

pub fn Snapshot.of(
  take output: Field,
  grid: Grid,
  faintest_pulse: F64,
  rule: EdgeRule = :strict,
) -> Snapshot {
  // Every measurement is of this light, once it's centered.
  claim if succeeds {
    seen = (old output).centered(grid, rule)
    colors = seen.into_spectrum(grid, rule).samples
    identical(result.field, seen)
      and identical(result.energy_pj, seen.energy_pj(grid))
      and identical(result.powers_w, seen.samples.map(sample => sample.power()))
      and identical(
        result.spectrum_pj_per_thz,
        colors.map(sample => sample.power() * (grid.sample_ps() / grid.sample_thz())),
      )
  }

  claim if succeeds {
    result.pulses == pulse_count.count_pulses(result.powers_w, faintest_pulse)
  }

  claim if succeeds {
    (result.pulses >= 2) == pulse_count.has_two_pulses(result.powers_w, faintest_pulse)
  }

  field = output.centered(grid, rule)
  energy_pj = field.energy_pj(grid)
  powers_w = field.powers_w()

  // The count is only proved right for powers that aren't negative.
  prove pulse_count.has_no_negative(powers_w)
  pulses = pulse_count.count_pulses(powers_w, faintest_pulse)

  density = grid.sample_ps() / grid.sample_thz()
  spectrum_pj_per_thz =
    (copy field).into_spectrum(grid, rule).samples.map(sample => sample.power() * density)
  is_finite = energy_pj.is_finite() and math.sum(spectrum_pj_per_thz).is_finite()
  if not is_finite { fail Invalid.overflow }

  Snapshot { energy_pj, pulses, powers_w, spectrum_pj_per_thz, field }
}

// This close to the smallest F64, samples lose their digits, and a second pulse could round to 0.
pub fn Snapshot.has_underflowed(self) -> Bool {
  least = min(@energy_pj, min(profile.peak(@powers_w), profile.peak(@spectrum_pj_per_thz)))
  least < F64.smallest_normal() / F64.epsilon()
}
