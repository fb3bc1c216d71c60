// How much of the light lies far from the pulse, wherever its samples fall.
//
// Power varies up to twice as fast as its field, so it's read at two points to a sample. Those give
// its Fourier series exactly. Positions are counted in points.
import math { tau }
import ./complex { Complex, rotation }
import ./grid { Grid }
import ./light { Field }
import ./profile

// The share of the energy that lies more than two durations from the middle of the pulse.
pub fn share(field: Field, grid: Grid) -> F64 {
  points = read_points(field, grid)
  series = Series.through(points, grid)
  pulse = profile.exact_half_power(points, position => series.power_at(position))
  start = max(pulse.middle() - 2.0 * pulse.width(), 0.0)
  end = min(pulse.middle() + 2.0 * pulse.width(), series.period())

  // The series repeats, so this is the light after the pulse and then the light before it. Rounding
  // can take none at all just below 0.
  max(series.energy_between(end, start + series.period()) / series.energy(), 0.0)
}

// They're scaled so that even the brightest light can be added up.
fn read_points(field: Field, grid: Grid) -> List<F64> {
  total = light.total_power(field.samples)
  halfway = field.halfway_between(grid)
  List.filled_by(2 * grid.size, at => {
    samples = if at % 2 == 0 { field.samples } else { halfway.samples }
    samples[at / 2].power() / total
  })
}

// The power at x is the real part of the sum over k of terms[k] e^(-2 pi i k x / period).
data Series { terms: List<Complex> }

fn Series.through(points: [F64], grid: Grid) -> Series {
  // The grid's transform only takes half of the points at a time.
  var terms = List.filled(grid.size, complex.zero)
  for first in 0..2 {
    var half = List.filled_by(grid.size, at => Complex { re: points[2 * at + first], im: 0.0 })
    grid.plan.transform(edit half)
    for k, edit term in terms {
      term = term + half[k] * rotation(tau * F64(k * first) / F64(points.size))
    }
  }

  // Each term but the first also stands for its mirror image, at a negative frequency.
  for k, edit term in terms {
    term = term * ((if k == 0 { 1.0 } else { 2.0 }) / F64(points.size))
  }

  Series { terms }
}

fn Series.period(self) -> F64 { 2.0 * F64(@terms.size) }
fn Series.energy(self) -> F64 { @terms[0].re * @period() }

fn Series.power_at(self, position: F64) -> F64 {
  turn = rotation(-tau * position / @period())
  var sum = complex.zero
  for term in reverse @terms { sum = sum * turn + term }
  sum.re
}

fn Series.energy_between(self, start: F64, end: F64) -> F64 {
  (middle, reach) = ((start + end) / 2.0, (end - start) / 2.0)
  var sum = @terms[0].re * reach
  for k in 1..@terms.size {
    rate = tau * F64(k) / @period()
    sum += (@terms[k] * rotation(-rate * middle)).re * (rate * reach).sin() / rate
  }

  2.0 * sum
}
