type Level = Int where 0 <= it <= 200
type Levels = List<Level> where 1 <= it.size <= 12

test "counts the humps that are bright enough and far enough apart" {
  expect count_pulses([0.0, 0.0], 0.01) == 0
  expect count_pulses([0.0, 5.0, 5.0, 5.0, 0.0], 0.01) == 1
  expect count_pulses([0.0, 100.0, 80.0, 100.0, 0.0], 0.01) == 1
  expect count_pulses([0.0, 100.0, 70.0, 100.0, 0.0], 0.01) == 2
  expect count_pulses([0.9, 0.0, 100.0, 0.0, 0.9], 0.01) == 1
  expect count_pulses([1.1, 0.0, 100.0, 0.0, 1.1], 0.01) == 3
  expect pulse_peaks([1.0, 3.0, 0.0, 90.0, 80.0, 100.0, 1.0, 2.0], 0.01) == [3.0, 100.0, 2.0]
}

test "there are several pulses exactly when some dip has a pulse on each side" (levels: Levels) {
  brightest = levels.max() else panic("there are levels")
  var is_split = false
  for at, dip in levels {
    lower = min(levels[..at].max() else continue, levels[at + 1..].max() else continue)
    if 100 * lower >= brightest and 4 * dip < 3 * lower { is_split = true }
  }

  expect (count_pulses(levels.map(level => F64(level)), 0.01) >= 2) == is_split
}

test "a width is measured between the outermost crossings" {
  expect span_above([0.0, 8.0, 0.0], 0.5) == Span { start: 0.5, end: 1.5 }
  expect span_above([0.0, 8.0, 1.0, 5.0, 1.0], 0.5) == Span { start: 0.5, end: 3.25 }
  expect span_above([8.0, 8.0], 0.5) == Span { start: 0.0, end: 1.0 }
}

test "a pedestal is the energy far from the pulse" {
  expect pedestal_share([1.0, 0.0, 0.0, 8.0, 0.0, 0.0, 1.0]) == 0.2
  expect pedestal_share([0.0, 1.0, 0.0, 8.0, 0.0, 1.0, 0.0]) == 0.0
}

test "a shape doesn't depend on its energy" {
  expect shape_change([1.0, 3.0], [2.0, 6.0]) == 0.0
  expect shape_change([1.0, 3.0], [2.0, 2.0]) == 0.25
  expect shape_change([1.0, 0.0], [0.0, 2.0]) == 1.0
  expect shape_change([0.0, 0.0], [0.0, 0.0]) is none
}
