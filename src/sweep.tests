import ./lasers { quick_laser }

expect pumps_between(0.0, 0.4, 5) == [0.0, 0.1, 0.2, 0.3, 0.4]
expect pumps_between(0.0, F64.max_value(), 3).size == 3

test "a map's runs are the ones that would be made alone" {
  laser = design.parse(quick_laser)
  levels = map(laser, [0.5, 1.0], 2)
  expect levels.map(level => (level.pump, level.runs.size)) == [(0.5, 2), (1.0, 2)]
  for level in levels {
    for seed in 1..=2 {
      alone = run.simulate(laser, level.pump, seed)
      expect level.runs[seed - 1] == Summary.of(alone, laser.grid(), level.pump, seed)
    }
  }
}

test "one seed that isn't stable breaks a stable range" {
  found = map(design.parse(quick_laser), [0.0, 1.0], 1)
  (bad, good) = (found[0].runs[0], found[1].runs[0])
  levels = [
    Level { pump: 1.0, runs: [good, good] },
    Level { pump: 2.0, runs: [good, good] },
    Level { pump: 3.0, runs: [good, bad] },
    Level { pump: 4.0, runs: [good, good] },
  ]

  expect stable_ranges(levels) == [(1.0, 2.0), (4.0, 4.0)]
  expect stable_ranges(levels[2..3]).is_empty()
}
