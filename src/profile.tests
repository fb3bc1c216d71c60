type Level = Int where 0 <= it <= 200
type Levels = List<Level> where 1 <= it.size <= 12

test "counts the humps that are bright enough and far enough apart" {
  expect count_pulses([0.0, 0.0], 0.01) == 0
  expect count_pulses([0.0, 5.0, 5.0, 5.0, 0.0], 0.01) == 1
  expect count_pulses([0.0, 100.0, 80.0, 100.0, 0.0], 0.01) == 1
  expect count_pulses([0.0, 100.0, 70.0, 100.0, 0.0], 0.01) == 2
  expect count_pulses([0.9, 0.0, 100.0, 0.0, 0.9], 0.01) == 1
  expect count_pulses([1.1, 0.0, 100.0, 0.0, 1.1], 0.01) == 3
  expect pulse_peaks([1.0, 3.0, 0.0, 90.0, 80.0, 100.0, 1.0, 2.0], 0.01) == [3.0, 100.0, 2.0]
}

test "there are several pulses exactly when some dip has a pulse on each side" (levels: Levels) {
  brightest = levels.max() else panic("there are levels")
  var is_split = false
  for at, dip in levels {
    lower = min(levels[..at].max() else continue, levels[at + 1..].max() else continue)
    if 100 * lower >= brightest and 4 * dip < 3 * lower { is_split = true }
  }

  expect (count_pulses(levels.map(level => F64(level)), 0.01) >= 2) == is_split
}

// The most humps that can be picked out in order, each with a deep enough dip since the one before.
fn most_humps(levels: [Level], percent: Int) -> Int {
  brightest = levels.max() else panic("there are levels")
  var ending_at = List<Int>()
  for late, level in levels {
    var most = 0
    if level > 0 and 100 * level >= percent * brightest {
      most = 1
      for early, humps in ending_at {
        if humps > 0 and levels[early..late].any(dip => 4 * dip < 3 * min(levels[early], level)) {
          most = max(most, humps + 1)
        }
      }
    }

    ending_at.push(most)
  }

  ending_at.max() else panic("there are levels")
}

test "the count is the most separate humps that can be picked out" (levels: Levels) {
  percent = each(1, 25, 50)
  expect count_pulses(levels.map(level => F64(level)), F64(percent) / 100.0)
    == most_humps(levels, percent)
}

test "a width is measured between the outermost crossings" {
  expect span_above([0.0, 8.0, 0.0], 0.5) == Span { start: 0.5, end: 1.5 }
  expect span_above([0.0, 8.0, 1.0, 5.0, 1.0], 0.5) == Span { start: 0.5, end: 3.25 }
  expect span_above([4.0, 4.0, 8.0, 4.0, 4.0], 0.5) == Span { start: 0.0, end: 4.0 }
  expect span_above([8.0, 8.0], 0.5) == Span { start: 0.0, end: 1.0 }
}

// Parabolas that peak at 8 on position 2.3, and at `lobe` on position 7.5.
fn two_humps(position: F64, lobe: F64) -> F64 {
  max(8.0 - (position - 2.3).powi(2), lobe - (position - 7.5).powi(2))
}

test "the exact half-power points take in a lobe that only passes half between two points" {
  (lobe, end) = each((3.99, 4.3), (4.01, 7.6))
  points = List.filled_by(10, at => two_humps(F64(at), lobe))
  span = exact_half_power(points, position => two_humps(position, lobe))
  expect span.start.is_near(0.3, 1e-6) and span.end.is_near(end, 1e-6)
}

// A plateau at 8, from 100 to 500, with a notch that falls to `floor` midway between two samples.
fn notched(position: F64, floor: F64) -> F64 {
  if 100.0 <= position <= 500.0 { min(8.0, floor + (position - 200.5).powi(2)) } else { 0.0 }
}

test "peaks are separate if the curve falls below half, even if only between two samples" {
  (floor, is_separate) = each((0.0, true), (3.99, true), (4.01, false), (8.0, false))
  hump = measure_hump(List.filled_by(600, at => notched(F64(at), floor)), at => notched(at, floor))
  expect hump.half_power == Span { start: 99.5, end: 500.5 }
  expect hump.has_separate_peaks(at => notched(at, floor)) == is_separate
}

test "a shape doesn't depend on its energy" {
  expect shape_change([1.0, 3.0], [2.0, 6.0]) == 0.0
  expect shape_change([1.0, 3.0], [2.0, 2.0]) == 0.25
  expect shape_change([1.0, 0.0], [0.0, 2.0]) == 1.0
  expect shape_change([0.0, 0.0], [0.0, 0.0]) is none
}
