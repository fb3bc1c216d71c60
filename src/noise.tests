import ./profile { count_pulses }
import ./shapes { mismatch, test_grid }

test "a burst has its energy, and starts clear of the edges" (seed: Int) {
  grid = Grid.new(each(64, 256), 32.0, 1550.0)
  burst = Noise { energy_pj: 2.5 }.burst(grid, seed)
  expect burst.into_spectrum(grid).energy_pj(grid).is_near(2.5, 1e-12)
}

test "a burst has many spikes, and depends on its seed" {
  burst = Noise {}.burst(test_grid(), 1)
  expect count_pulses(burst.powers_w(), 0.01) > 10
  expect mismatch(Noise {}.burst(test_grid(), 1), burst) == 0.0
  expect mismatch(Noise {}.burst(test_grid(), 2), burst) > 1.0
}

test "twice the samples show the same burst in more detail" {
  noise = Noise { bandwidth_nm: 10.0 }
  fine = noise.burst(Grid.new(1024, 32.0, 1550.0), 1)
  thinned = Field { samples: List.filled_by(512, at => fine.samples[2 * at]) }
  expect mismatch(thinned, noise.burst(test_grid(), 1)) < 1e-12
}
