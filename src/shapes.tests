// Fields with known shapes, for the other tests.
import math { tau }
import ./complex { Complex, rotation }
import ./grid { Grid }
import ./light { Field }

// It runs from -16 to 16 ps, and from -8 to 8 THz.
pub fn test_grid() -> Grid { Grid.new(512, 32.0, 1550.0) }

pub fn field_of(grid: Grid, amplitude: fn(F64) -> F64) -> Field {
  Field {
    samples: List.filled_by(grid.size, at => Complex { re: amplitude(grid.time_ps(at)), im: 0.0 }),
  }
}

// `width_ps` is the full width at half of the peak power.
pub fn gaussian(grid: Grid, peak_w: F64, width_ps: F64, at_ps: F64 = 0.0) -> Field {
  field_of(grid, time => (peak_w * (-(2.0 * (time - at_ps) / width_ps).powi(2)).exp2()).sqrt())
}

// A Gaussian's energy is this times its peak power and its width. It's the root of pi / (4 ln 2).
pub const gaussian_area = 1.064467

// It's 1 ps wide.
pub fn gaussian_of_energy(grid: Grid, energy_pj: F64, at_ps: F64 = 0.0) -> Field {
  gaussian(grid, energy_pj / gaussian_area, 1.0, at_ps)
}

pub fn sech(grid: Grid, peak_w: F64, scale_ps: F64) -> Field {
  field_of(grid, time => peak_w.sqrt() / (time / scale_ps).cosh())
}

pub fn detuned(take field: Field, grid: Grid, offset_thz: F64) -> Field {
  for at, edit sample in field.samples {
    sample = sample * rotation(-tau * offset_thz * grid.time_ps(at))
  }

  field
}

pub fn added(a: Field, b: Field) -> Field {
  Field { samples: List.filled_by(a.samples.size, at => a.samples[at] + b.samples[at]) }
}

// A 40 W pulse that's 1 THz to the blue, and 6 ps behind it a 10 W one that's 1 THz to the red.
// Their wavelengths are 1542.03 and 1558.06 nm. Nothing about the pair is symmetric.
pub fn unequal_pair(grid: Grid) -> Field {
  added(
    detuned(gaussian(grid, 40.0, 1.0, at_ps: -1.2), grid, 1.0),
    detuned(gaussian(grid, 10.0, 1.0, at_ps: 4.8), grid, -1.0),
  )
}

// The size of the difference, as a share of the size of `expected`.
pub fn mismatch(actual: Field, expected: Field) -> F64 {
  var difference = 0.0, total = 0.0
  for at, sample in expected.samples {
    difference += (actual.samples[at] - sample).power()
    total += sample.power()
  }

  (difference / total).sqrt()
}
