// Measures of a sampled curve of power, against time or frequency. Lengths are in samples.
import math

// Two humps are separate if the power between them falls below this share of the lower one's peak.
// That's about Rayleigh's criterion.
const separating_dip = 0.75

pub fn peak(powers: [F64]) -> F64 { powers.max() else panic("a profile has samples") }

pub fn count_pulses(powers: [F64], faintest_share: F64) -> Int {
  pulse_peaks(powers, faintest_share).size
}

// The peak power of each pulse, in order. A hump counts if it reaches `faintest_share` of the
// highest.
pub fn pulse_peaks(powers: [F64], faintest_share: F64) -> List<F64> {
  faintest = faintest_share * peak(powers)

  // `extreme` is the highest power so far in this pulse, or the lowest since the last one.
  var peaks = List<F64>(), is_in_pulse = false, extreme = 0.0
  for power in powers {
    if not is_in_pulse {
      is_in_pulse = power >= faintest and extreme < separating_dip * power
    } else if power < separating_dip * extreme {
      is_in_pulse = false
      peaks.push(extreme)
    }

    extreme = if is_in_pulse { max(extreme, power) } else { min(extreme, power) }
  }

  if is_in_pulse { peaks.push(extreme) }
  peaks
}

// Positions between samples, counted from the first.
pub data Span { start: F64, end: F64 }

pub fn Span.width(self) -> F64 { @end - @start }
pub fn Span.middle(self) -> F64 { (@start + @end) / 2.0 }

// Runs from where the curve first reaches a share of its peak to where it last does.
pub fn span_above(powers: [F64], share: F64) -> Span {
  level = share * peak(powers)
  first = powers.find_where(power => power >= level) else panic("the peak reaches the level")
  last = powers.find_last_where(power => power >= level) else panic("the peak reaches the level")
  Span {
    start: F64(first) - reach(powers[first], powers.get(first - 1), level),
    end: F64(last) + reach(powers[last], powers.get(last + 1), level),
  }
}

// How far toward its lower neighbor a straight line from a sample stays above the level.
fn reach(inside: F64, outside: F64?, level: F64) -> F64 {
  if outside is some(lower) { (inside - level) / (inside - lower) } else { 0.0 }
}

// The share of the energy that lies more than two widths from the middle of the pulse.
pub fn pedestal_share(powers: [F64]) -> F64 {
  half_power = span_above(powers, 0.5)
  var outside = 0.0
  for at, power in powers {
    if (F64(at) - half_power.middle()).abs() > 2.0 * half_power.width() { outside += power }
  }

  outside / math.sum(powers)
}

// The share of the energy that would have to move to turn one shape into the other, from 0 to 1.
// It's none if either is dark, and so has no shape.
pub fn shape_change(a: [F64], b: [F64]) -> F64? {
  (total_a, total_b) = (math.sum(a), math.sum(b))
  if total_a == 0.0 or total_b == 0.0 { return none }
  math.sum_of_pairs(a, b, (x, y) => (x / total_a - y / total_b).abs()) / 2.0
}
