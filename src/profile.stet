// The peak and the width of a sampled curve of power, against time or frequency. Lengths are in
// samples.

// A hump is measured from at least this many points, which puts it within about a part in 100,000.
const points_per_hump = 256

// A hump is filled in wherever it reaches this share of its highest sample. It's well under a half,
// since a lobe may pass half of the peak between two samples that are both lower.
const filled_share = 0.25

// A climb ends within 1/4096 of a point of its top. The power there is off by about the square of
// that, which is well under the millionth that `exact_half_power` is good for.
const climb_halvings = 12

// This many leave a crossing within a millionth of a point.
const crossing_halvings = 20

pub fn peak(powers: [F64]) -> F64 {
  claim any power in powers { identical(power, result) }
  claim result.is_nan() or every power in powers { power <= result }

  powers.max() else panic("a profile has samples")
}

// Positions between samples, counted from the first.
pub data Span { start: F64, end: F64 }

pub fn Span.width(self) -> F64 { @end - @start }
pub fn Span.middle(self) -> F64 { (@start + @end) / 2.0 }

// Runs from where the curve first reaches a share of its peak to where it last does.
pub fn span_above(powers: [F64], share: F64) -> Span {
  level = share * peak(powers)
  (first, last) = outermost(powers, level)
  Span {
    start: F64(first) - reach(powers[first], powers.get(first - 1), level),
    end: F64(last) + reach(powers[last], powers.get(last + 1), level),
  }
}

// The first and the last of the points that reach a level, which mustn't be above them all.
fn outermost(points: [F64], level: F64) -> (Int, Int) {
  first = points.find_where(power => power >= level) else panic("some point reaches the level")
  last = points.find_last_where(power => power >= level) else panic("some point reaches the level")
  (first, last)
}

// How far toward its lower neighbor a straight line from a sample stays above the level.
fn reach(inside: F64, outside: F64?, level: F64) -> F64 {
  if outside is some(lower) { (inside - level) / (inside - lower) } else { 0.0 }
}

pub data Hump { peak: F64, half_power: Span }

// `power_between` gives the curve at a position between two of its samples.
pub fn measure_hump(powers: [F64], power_between: fn(F64) -> F64) -> Hump {
  closeup = Closeup.of(powers, power_between)
  Hump { peak: peak(closeup.points), half_power: closeup.half_power() }
}

// It has separate peaks if the curve falls below half of its peak between its half-power points.
pub data Spread { half_power: Span, has_separate_peaks: Bool }

// A hump's width, and whether that takes in several peaks, which is more work to find out.
pub fn measure_spread(powers: [F64], power_between: fn(F64) -> F64) -> Spread {
  closeup = Closeup.of(powers, power_between)
  half = peak(closeup.points) / 2.0
  (first, last) = outermost(closeup.points, half)
  Spread {
    half_power: closeup.half_power(),
    has_separate_peaks: dips_below(closeup.points[first..last + 1], half, position => {
      power_between(closeup.in_samples(F64(first) + position))
    }),
  }
}

// The bright part of a curve, at `per_sample` points to a sample, starting from sample `first`. A
// valid run's pulse or spectrum may be under two samples wide, and straight lines between those
// would misjudge it by a quarter.
data Closeup { points: List<F64>, first: Int, per_sample: Int }

fn Closeup.of(powers: [F64], power_between: fn(F64) -> F64) -> Closeup {
  bright = span_above(powers, filled_share)
  first = bright.start.floor().to_int() else panic("a span lies among the samples")
  last = bright.end.ceil().to_int() else panic("a span lies among the samples")
  per_sample = points_per_hump.ceil_div(last - first)
  points = List.filled_by((last - first) * per_sample + 1, at => {
    if at % per_sample == 0 {
      powers[first + at / per_sample]
    } else {
      power_between(F64(first) + F64(at) / F64(per_sample))
    }
  })

  Closeup { points, first, per_sample }
}

fn Closeup.in_samples(self, point: F64) -> F64 { F64(@first) + point / F64(@per_sample) }

fn Closeup.half_power(self) -> Span {
  span = span_above(@points, 0.5)
  Span { start: @in_samples(span.start), end: @in_samples(span.end) }
}

fn dips_below(points: [F64], level: F64, power_at: fn(F64) -> F64) -> Bool {
  if points.any(power => power < level) { return true }

  // A dip between two points is a top of the upside-down curve.
  dips = hidden_tops(points.map(power => -power), -level, position => -power_at(position))
  not dips.is_empty()
}

// A hump's half-power points, to within about a millionth of the spacing of `points`. A pedestal
// needs them more exactly than `measure_hump` gives them. A duration keeps to that function's, or
// its printed digits would change.
pub fn exact_half_power(points: [F64], power_at: fn(F64) -> F64) -> Span {
  // A top that's higher by less than this makes no difference, and may be only rounding error.
  var highest = peak(points) * (1.0 + 1e-9)
  for top in hidden_tops(points, highest, power_at) { highest = max(highest, top.power) }

  half = highest / 2.0
  (first_point, last_point) = outermost(points, half)
  var first = F64(first_point), last = F64(last_point)
  for top in hidden_tops(points, half, power_at) {
    (first, last) = (min(first, top.position), max(last, top.position))
  }

  Span {
    start: crossing(first, first.ceil() - 1.0, half, power_at),
    end: crossing(last, last.floor() + 1.0, half, power_at),
  }
}

data Top { position: F64, power: F64 }

// The tops that rise above a level between two points that are below it.
fn hidden_tops(points: [F64], level: F64, power_at: fn(F64) -> F64) -> List<Top> {
  var tops = List<Top>()
  for at in 1..points.size - 1 {
    // Climbing is slow, so it's only done where these two drops together would reach the level.
    // That's a wide margin, since a parabola's top is much closer to its highest point.
    (early, late) = (points[at] - points[at - 1], points[at] - points[at + 1])
    if early >= 0.0 and late >= 0.0 and points[at] < level < points[at] + early + late {
      top = climb(Top { position: F64(at), power: points[at] }, power_at)
      if top.power > level { tops.push(top) }
    }
  }

  tops
}

// Finds a top that's less than one point away.
fn climb(take top: Top, power_at: fn(F64) -> F64) -> Top {
  for halvings in 1..=climb_halvings {
    step = F64(0.5).powi(halvings)
    for position in [top.position - step, top.position + step] {
      power = power_at(position)
      if power > top.power { top = Top { position, power } }
    }
  }

  top
}

// Where the curve passes a level, between a position that reaches it and one that doesn't.
fn crossing(take above: F64, take below: F64, level: F64, power_at: fn(F64) -> F64) -> F64 {
  for _ in 0..crossing_halvings {
    middle = (above + below) / 2.0
    if power_at(middle) >= level { above = middle } else { below = middle }
  }

  (above + below) / 2.0
}
