import ./shapes { added, gaussian, test_grid }

test "a second pulse is counted unless it's fainter than the designer cares about" {
  grid = test_grid()
  pair = added(gaussian(grid, 50.0, 0.8, at_ps: -2.0), gaussian(grid, 1.0, 0.8, at_ps: 2.0))
  expect Snapshot.of(pair, grid, 0.01).pulses == 2
  expect Snapshot.of(pair, grid, 0.03).pulses == 1
}

test "an output has underflowed if any of its measurements has" {
  bright = Snapshot {
    energy_pj: 1e-280,
    pulses: 1,
    powers_w: [0.0, 1e-280],
    spectrum_pj_per_thz: [1e-280, 0.0],
    field: Field { samples: [] },
  }

  expect not bright.has_underflowed()
  expect Snapshot { ..bright, energy_pj: 1e-300 }.has_underflowed()
  expect Snapshot { ..bright, powers_w: [0.0, 1e-300] }.has_underflowed()
  expect Snapshot { ..bright, spectrum_pj_per_thz: [1e-300, 0.0] }.has_underflowed()
}
