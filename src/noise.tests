import ./pulse_count { count_pulses }
import ./shapes { added, gaussian, mismatch, test_grid }

type Decades = Int where -100 <= it <= 100

test "a burst has its energy, and starts clear of the edges" (seed: Int) {
  grid = Grid.new(each(64, 256), 32.0, 1550.0)
  burst = Noise { energy_pj: 2.5 }.burst(grid, seed)
  expect burst.into_spectrum(grid).energy_pj(grid).is_near(2.5, 1e-12)
}

test "a burst has many spikes, and depends on its seed" {
  burst = Noise {}.burst(test_grid(), 1)
  expect count_pulses(burst.powers_w(), 0.01) > 10
  expect mismatch(Noise {}.burst(test_grid(), 1), burst) == 0.0
  expect mismatch(Noise {}.burst(test_grid(), 2), burst) > 1.0
}

test "twice the samples show the same burst in more detail" {
  noise = Noise { bandwidth_nm: 10.0 }
  fine = noise.burst(Grid.new(1024, 32.0, 1550.0), 1)
  thinned = Field { samples: List.filled_by(512, at => fine.samples[2 * at]) }
  expect mismatch(thinned, noise.burst(test_grid(), 1)) < 1e-12
}

test "stirring keeps the energy, and adds a ten-thousandth of it as the seed's burst" (
  seed: Int,
  brightness: Decades,
  noisiness: Decades,
) {
  grid = test_grid()
  pulse = gaussian(grid, F64(10).powi(brightness), 1.0)
  energy_pj = pulse.energy_pj(grid)
  stirred = Noise { energy_pj: F64(10).powi(noisiness) }.stir(pulse, grid, seed)
  expect stirred.energy_pj(grid).is_near(energy_pj, 1e-12 * energy_pj)

  sum = added(pulse, Noise { energy_pj: energy_pj / 10_000.0 }.burst(grid, seed))
  expect mismatch(stirred, sum.scaled(energy_pj / sum.energy_pj(grid))) < 1e-12
}
