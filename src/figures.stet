// A pulse's figures, which follow the light between its samples. Light that's clear of the edges of
// both windows is fixed there too, so they don't depend on where the samples fall.
import json { Json }
import math { pi, tau }
import ./complex { Complex, rotation }
import ./grid { Grid, nm_per_thz }
import ./light { Field }
import ./profile
import ./snapshot { Snapshot }

// The figures for a data sheet. Widths are full widths at half maximum.
pub data Figures {
  duration_ps: F64,
  energy_pj: F64,
  peak_w: F64,
  pedestal_share: F64,
  center_nm: F64,  // Midway between the spectrum's half-maximum points.
  bandwidth_nm: F64,
  bandwidth_thz: F64,
  time_bandwidth_product: F64,
  separate_peaks: Bool = false,  // The spectrum falls below half maximum within the bandwidth.
}

pub Figures is Json { omits_defaults = true }

pub fn Figures.of(output: Snapshot, grid: Grid) -> Figures {
  pulse = profile.measure_hump(output.powers_w, at => power_between(output.field, at))
  duration_ps = pulse.half_power.width() * grid.sample_ps()

  spectrum = profile.measure_spread(output.spectrum_pj_per_thz, at => {
    spectrum_between(output.field, at, grid)
  })

  band = spectrum.half_power
  bandwidth_thz = band.width() * grid.sample_thz()
  center_nm = grid.wavelength_nm(grid.offset_thz(0) + band.middle() * grid.sample_thz())
  Figures {
    duration_ps,
    energy_pj: output.energy_pj,
    peak_w: pulse.peak,
    pedestal_share: pedestal_share(output.field, grid),
    center_nm,
    bandwidth_nm: bandwidth_thz * nm_per_thz(center_nm),
    bandwidth_thz,
    time_bandwidth_product: duration_ps * bandwidth_thz,
    separate_peaks: spectrum.has_separate_peaks,
  }
}

// The power in watts at a position between two samples. The field is a sum of sinc pulses, one for
// each sample.
fn power_between(field: Field, position: F64) -> F64 {
  require position != position.floor()

  var sum = complex.zero
  for at, sample in field.samples {
    sign = if at % 2 == 0 { 1.0 } else { -1.0 }
    sum = sum + sample * (sign / (position - F64(at)))
  }

  (sum * ((pi * position).sin() / pi)).power()
}

// The spectrum in pJ/THz at a position between two of its samples. It's one term of the Fourier
// transform, by Horner's rule.
fn spectrum_between(field: Field, position: F64, grid: Grid) -> F64 {
  size = F64(field.samples.size)
  turn = rotation(tau * (position / size - 0.5))
  var sum = complex.zero
  for sample in reverse field.samples { sum = sum * turn + sample }
  (sum * (1.0 / size.sqrt())).power() * (grid.sample_ps() / grid.sample_thz())
}

// The share of the energy that lies more than two durations from the middle of the pulse. It's
// an exact integral of the power's Fourier series, and positions are counted in `read_points`.
fn pedestal_share(field: Field, grid: Grid) -> F64 {
  points = read_points(field, grid)
  series = Series.through(points, grid)
  pulse = profile.exact_half_power(points, position => series.power_at(position))
  start = max(pulse.middle() - 2.0 * pulse.width(), 0.0)
  end = min(pulse.middle() + 2.0 * pulse.width(), series.period())

  // The series repeats, so this is the light after the pulse and then the light before it. Rounding
  // can take none at all just below 0.
  max(series.energy_between(end, start + series.period()) / series.energy(), 0.0)
}

// Power varies up to twice as fast as its field, so it takes two points to a sample to give its
// series exactly. They're scaled so that even the brightest light can be added up.
fn read_points(field: Field, grid: Grid) -> List<F64> {
  total = light.total_power(field.samples)
  halfway = field.moved_unchecked(grid.sample_ps() / 2.0, grid)
  List.filled_by(2 * grid.size, at => {
    samples = if at % 2 == 0 { field.samples } else { halfway.samples }
    samples[at / 2].power() / total
  })
}

// The power at x is the real part of the sum over k of terms[k] e^(-2 pi i k x / period).
data Series { terms: List<Complex> }

fn Series.through(points: [F64], grid: Grid) -> Series {
  // The grid's transform only takes half of the points at a time.
  var terms = List.filled(grid.size, complex.zero)
  for first in 0..2 {
    var half = List.filled_by(grid.size, at => Complex { re: points[2 * at + first], im: 0.0 })
    grid.plan.transform(edit half)
    for k, edit term in terms {
      term = term + half[k] * rotation(tau * F64(k * first) / F64(points.size))
    }
  }

  // Each term but the first also stands for its mirror image, at a negative frequency.
  for k, edit term in terms {
    term = term * ((if k == 0 { 1.0 } else { 2.0 }) / F64(points.size))
  }

  Series { terms }
}

fn Series.period(self) -> F64 { 2.0 * F64(@terms.size) }
fn Series.energy(self) -> F64 { @terms[0].re * @period() }

fn Series.power_at(self, position: F64) -> F64 {
  turn = rotation(-tau * position / @period())
  var sum = complex.zero
  for term in reverse @terms { sum = sum * turn + term }
  sum.re
}

fn Series.energy_between(self, start: F64, end: F64) -> F64 {
  (middle, reach) = ((start + end) / 2.0, (end - start) / 2.0)
  var sum = @terms[0].re * reach
  for k in 1..@terms.size {
    rate = tau * F64(k) / @period()
    sum += (@terms[k] * rotation(-rate * middle)).re * (rate * reach).sin() / rate
  }

  2.0 * sum
}
