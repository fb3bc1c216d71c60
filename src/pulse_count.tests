type Level = Int where 0 <= it <= 200
type Levels = List<Level> where 1 <= it.size <= 12

test "counts the humps that are bright enough and far enough apart" {
  expect count_pulses([0.0, 0.0], 0.01) == 0
  expect count_pulses([0.0, 5.0, 5.0, 5.0, 0.0], 0.01) == 1
  expect count_pulses([0.0, 100.0, 80.0, 100.0, 0.0], 0.01) == 1
  expect count_pulses([0.0, 100.0, 70.0, 100.0, 0.0], 0.01) == 2
  expect count_pulses([0.9, 0.0, 100.0, 0.0, 0.9], 0.01) == 1
  expect count_pulses([1.1, 0.0, 100.0, 0.0, 1.1], 0.01) == 3
  expect pulse_peaks([1.0, 3.0, 0.0, 90.0, 80.0, 100.0, 1.0, 2.0], 0.01) == [3.0, 100.0, 2.0]
}

test "there are several pulses exactly when some dip has a pulse on each side" (levels: Levels) {
  brightest = levels.max() else panic("there are levels")
  var is_split = false
  for at, dip in levels {
    lower = min(levels[..at].max() else continue, levels[at + 1..].max() else continue)
    if 100 * lower >= brightest and 4 * dip < 3 * lower { is_split = true }
  }

  expect (count_pulses(levels.map(level => F64(level)), 0.01) >= 2) == is_split
}

// The most humps that can be picked out in order, each with a deep enough dip since the one before.
fn most_humps(levels: [Level], percent: Int) -> Int {
  brightest = levels.max() else panic("there are levels")
  var ending_at = List<Int>()
  for late, level in levels {
    var most = 0
    if level > 0 and 100 * level >= percent * brightest {
      most = 1
      for early, humps in ending_at {
        if humps > 0 and levels[early..late].any(dip => 4 * dip < 3 * min(levels[early], level)) {
          most = max(most, humps + 1)
        }
      }
    }

    ending_at.push(most)
  }

  ending_at.max() else panic("there are levels")
}

test "the count is the most separate humps that can be picked out" (levels: Levels) {
  percent = each(1, 25, 50)
  expect count_pulses(levels.map(level => F64(level)), F64(percent) / 100.0)
    == most_humps(levels, percent)
}
