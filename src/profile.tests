test "a width is measured between the outermost crossings" {
  expect span_above([0.0, 8.0, 0.0], 0.5) == Span { start: 0.5, end: 1.5 }
  expect span_above([0.0, 8.0, 1.0, 5.0, 1.0], 0.5) == Span { start: 0.5, end: 3.25 }
  expect span_above([4.0, 4.0, 8.0, 4.0, 4.0], 0.5) == Span { start: 0.0, end: 4.0 }
  expect span_above([8.0, 8.0], 0.5) == Span { start: 0.0, end: 1.0 }
}

// Parabolas that peak at 8 on position 2.3, and at `lobe` on position 7.5.
fn two_humps(position: F64, lobe: F64) -> F64 {
  max(8.0 - (position - 2.3).powi(2), lobe - (position - 7.5).powi(2))
}

test "the exact half-power points take in a lobe that only passes half between two points" {
  (lobe, end) = each((3.99, 4.3), (4.01, 7.6))
  points = List.filled_by(10, at => two_humps(F64(at), lobe))
  span = exact_half_power(points, position => two_humps(position, lobe))
  expect span.start.is_near(0.3, 1e-6) and span.end.is_near(end, 1e-6)
}

// A plateau at 8, from 100 to 500, with a notch that falls to `floor` midway between two samples.
fn notched(position: F64, floor: F64) -> F64 {
  if 100.0 <= position <= 500.0 { min(8.0, floor + (position - 200.5).powi(2)) } else { 0.0 }
}

test "peaks are separate if the curve falls below half, even if only between two samples" {
  (floor, is_separate) = each((0.0, true), (3.99, true), (4.01, false), (8.0, false))
  powers = List.filled_by(600, at => notched(F64(at), floor))
  half_power = Span { start: 99.5, end: 500.5 }
  expect measure_hump(powers, at => notched(at, floor)) == Hump { peak: 8.0, half_power }
  expect measure_spread(powers, at => notched(at, floor))
    == Spread { half_power, has_separate_peaks: is_separate }
}
