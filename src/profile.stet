// The peak and the width of a sampled curve of power, against time or frequency. Lengths are in
// samples.

// A hump is measured from at least this many points, which puts it within about a part in 100,000.
const points_per_hump = 256

pub fn peak(powers: [F64]) -> F64 {
  claim any power in powers { identical(power, result) }
  claim result.is_nan() or every power in powers { power <= result }

  powers.max() else panic("a profile has samples")
}

// Positions between samples, counted from the first.
pub data Span { start: F64, end: F64 }

pub fn Span.width(self) -> F64 { @end - @start }
pub fn Span.middle(self) -> F64 { (@start + @end) / 2.0 }

// Runs from where the curve first reaches a share of its peak to where it last does.
pub fn span_above(powers: [F64], share: F64) -> Span {
  level = share * peak(powers)
  first = powers.find_where(power => power >= level) else panic("the peak reaches the level")
  last = powers.find_last_where(power => power >= level) else panic("the peak reaches the level")
  Span {
    start: F64(first) - reach(powers[first], powers.get(first - 1), level),
    end: F64(last) + reach(powers[last], powers.get(last + 1), level),
  }
}

// How far toward its lower neighbor a straight line from a sample stays above the level.
fn reach(inside: F64, outside: F64?, level: F64) -> F64 {
  if outside is some(lower) { (inside - level) / (inside - lower) } else { 0.0 }
}

// It was measured from `points`, which start at sample `first`.
pub type Hump {
  pub readonly peak: F64,
  pub readonly half_power: Span,
  points: List<F64>,
  first: Int,
  per_sample: Int,
}

// A valid run's pulse or spectrum may be under two samples wide, and straight lines between those
// would misjudge it by a quarter. So `power_between` fills in the curve where it's bright.
pub fn measure_hump(powers: [F64], power_between: fn(F64) -> F64) -> Hump {
  bright = span_above(powers, 0.25)
  first = bright.start.floor().to_int() else panic("a span lies among the samples")
  last = bright.end.ceil().to_int() else panic("a span lies among the samples")
  per_sample = points_per_hump.ceil_div(last - first)
  points = List.filled_by((last - first) * per_sample + 1, at => {
    if at % per_sample == 0 {
      powers[first + at / per_sample]
    } else {
      power_between(F64(first) + F64(at) / F64(per_sample))
    }
  })

  span = span_above(points, 0.5)
  Hump {
    peak: peak(points),
    half_power: Span {
      start: F64(first) + span.start / F64(per_sample),
      end: F64(first) + span.end / F64(per_sample),
    },
    points,
    first,
    per_sample,
  }
}

// Whether the curve falls below half of its peak between its outermost half-power points.
pub fn Hump.has_separate_peaks(self, power_between: fn(F64) -> F64) -> Bool {
  half = @peak / 2.0
  start = @points.find_where(power => power >= half) else panic("the peak reaches half")
  end = @points.find_last_where(power => power >= half) else panic("the peak reaches half")
  inside = @points[start..end + 1]
  if inside.any(power => power < half) { return true }

  // A dip between two points is a top of the upside-down curve.
  dips = hidden_tops(inside.map(power => -power), -half, position => {
    -power_between(F64(@first) + (F64(start) + position) / F64(@per_sample))
  })

  not dips.is_empty()
}

// A hump's half-power points, to within about a millionth of the spacing of `points`. A pedestal
// needs them more exactly than `measure_hump` gives them.
pub fn exact_half_power(points: [F64], power_at: fn(F64) -> F64) -> Span {
  // A top that's higher by less than this makes no difference, and may be only rounding error.
  var highest = peak(points) * (1.0 + 1e-9)
  for top in hidden_tops(points, highest, power_at) { highest = max(highest, top.power) }

  half = highest / 2.0
  var first = F64(points.find_where(power => power >= half) else panic("a point is near the peak"))
  var last =
    F64(points.find_last_where(power => power >= half) else panic("a point is near the peak"))
  for top in hidden_tops(points, half, power_at) {
    (first, last) = (min(first, top.position), max(last, top.position))
  }

  Span {
    start: crossing(first, first.ceil() - 1.0, half, power_at),
    end: crossing(last, last.floor() + 1.0, half, power_at),
  }
}

data Top { position: F64, power: F64 }

// The tops that rise above a level between two points that are below it.
fn hidden_tops(points: [F64], level: F64, power_at: fn(F64) -> F64) -> List<Top> {
  var tops = List<Top>()
  for at in 1..points.size - 1 {
    // A parabola's top would be above its highest point by at most an eighth of these two drops.
    (early, late) = (points[at] - points[at - 1], points[at] - points[at + 1])
    if early >= 0.0 and late >= 0.0 and points[at] < level < points[at] + early + late {
      top = climb(Top { position: F64(at), power: points[at] }, power_at)
      if top.power > level { tops.push(top) }
    }
  }

  tops
}

// Finds a top that's less than one point away.
fn climb(take top: Top, power_at: fn(F64) -> F64) -> Top {
  for halvings in 1..=12 {
    step = F64(0.5).powi(halvings)
    for position in [top.position - step, top.position + step] {
      power = power_at(position)
      if power > top.power { top = Top { position, power } }
    }
  }

  top
}

// Where the curve passes a level, between a position that reaches it and one that doesn't.
fn crossing(take above: F64, take below: F64, level: F64, power_at: fn(F64) -> F64) -> F64 {
  for _ in 0..20 {
    middle = (above + below) / 2.0
    if power_at(middle) >= level { above = middle } else { below = middle }
  }

  (above + below) / 2.0
}
