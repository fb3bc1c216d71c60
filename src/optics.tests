import ./shapes { detuned, field_of, gaussian, gaussian_of_energy, test_grid }

type Percent = Int where 1 <= it <= 99

test "a Gaussian filter as wide as a pulse's spectrum passes 1 / sqrt 2 of it" {
  grid = test_grid()
  pulse = gaussian(grid, 1.0, 1.0)  // Its spectrum is 0.4413 THz, or 3.5363 nm, wide.
  passed = Filter { bandwidth_nm: 3.5363 }.transmit(pulse, grid)
  expect (passed.energy_pj(grid) / pulse.energy_pj(grid)).is_near(0.70711, 1e-4)
}

test "a filter passes its own color and blocks a redder one" {
  grid = test_grid()
  pulse = gaussian(grid, 1.0, 2.0)
  filter = Filter { bandwidth_nm: 12.0, center_nm: 1542.0, order: 4.0 }
  expect filter.transmit(detuned(pulse, grid, 1.0), grid)
    .energy_pj(grid)
    .is_near(pulse.energy_pj(grid), 1e-4)
  expect filter.transmit(detuned(pulse, grid, -0.5), grid).energy_pj(grid) < 1e-7
}

test "a filter of any order is the same on both sides of its center" {
  (order, side) = (each(0.75, 1.5, 2.0), each(-1.0, 1.0))
  grid = test_grid()
  pulse = gaussian(grid, 1.0, 0.3)
  filter = Filter { bandwidth_nm: 4.0 * nm_per_thz(1550.0), order }

  // Sample 256 is the center, and 32 samples are 1 THz, which is halfway to the half-power point.
  at = if side < 0.0 { 224 } else { 288 }
  before = (copy pulse).into_spectrum(grid).samples[at].power()
  after = filter.transmit(pulse, grid).into_spectrum(grid).samples[at].power()
  expect (after / before).is_near(F64(0.5).pow(F64(0.25).pow(order)), 1e-9)
}

test "a fast absorber loses less of brighter light" {
  (power_w, transmission) = each((1e-9, 0.5), (10.0, 0.7), (30.0, 0.8))
  grid = test_grid()
  absorber = Absorber { depth: 0.4, saturation_w: 10.0, fixed_loss: 0.1 }
  passed = absorber.transmit(gaussian(grid, power_w, 1.0), grid)
  expect (passed.powers_w()[256] / power_w).is_near(transmission, 1e-9)
}

test "a slow absorber recovers after a pulse, and not before it" {
  grid = test_grid()
  field = field_of(grid, time => if -4.0 <= time < 0.0 { 1e3 } else { 1e-6 })
  powers =
    Absorber { depth: 0.5, saturation_w: 1.0, recovery_ps: 2.0 }.transmit(field, grid).powers_w()

  // Sample 288 is at 2 ps, and the pulse ends half a sample before 0.
  since_ps = 2.0 + grid.sample_ps() / 2.0
  expect (powers[288] / 1e-12).is_near(1.0 - 0.5 * (1.0 - (-since_ps / 2.0).exp()), 1e-5)
  expect (powers[190] / 1e-12).is_near(0.5, 1e-9)
}

test "a slow absorber bleaches at the rate that its equation gives, sample by sample" {
  grid = test_grid()
  recovery_ps = each(0.1, 2.0)
  field = field_of(grid, time => if time >= 0.0 { 3.0 } else { 0.0 })
  absorber = Absorber { depth: 0.6, saturation_w: 3.0, fixed_loss: 0.1, recovery_ps }
  for at, power in absorber.transmit(field, grid).powers_w()[256..] {
    lit_ps = (F64(at) + 0.5) * grid.sample_ps()
    loss = 0.15 + 0.45 * (-4.0 * lit_ps / recovery_ps).exp()
    expect (power / 9.0).is_near(0.9 - loss, 1e-12)
  }
}

test "an absorber whose losses add up to 1 stops faint light" {
  absorber = Absorber { depth: 0.7, saturation_w: 1.0, fixed_loss: 0.3 }
  expect absorber.transmit(gaussian(test_grid(), 1e-9, 1.0), test_grid()).powers_w()[256] < 1e-18
}

test "a tap sends out its fraction and keeps the rest" (percent: Percent) {
  grid = test_grid()
  pulse = gaussian_of_energy(grid, 100.0)
  tap = Tap { fraction: F64(percent) / 100.0 }
  expect tap.output(pulse).energy_pj(grid).is_near(F64(percent), 1e-4)
  expect tap.transmit(pulse).energy_pj(grid).is_near(F64(100 - percent), 1e-4)
}

test "no filter or absorber adds energy" (
  width_nm: Percent,
  depth: Percent,
  recovery_ps: u8,
  peak_w: u16,
) {
  grid = test_grid()
  pulse = gaussian(grid, F64(peak_w), 1.0)
  absorber = Absorber { depth: F64(depth) / 99.0, saturation_w: 5.0, recovery_ps: F64(recovery_ps) }
  expect absorber.transmit(pulse, grid).energy_pj(grid) <= pulse.energy_pj(grid)
  expect Filter { bandwidth_nm: F64(width_nm) }.transmit(pulse, grid).energy_pj(grid)
    <= pulse.energy_pj(grid)
}
