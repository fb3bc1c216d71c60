import ./shapes { detuned, field_of, gaussian, test_grid }

type Percent = Int where 1 <= it <= 99

test "a Gaussian filter as wide as a pulse's spectrum passes 1 / sqrt 2 of it" {
  grid = test_grid()
  pulse = gaussian(grid, 1.0, 1.0)  // Its spectrum is 0.4413 THz, or 3.5363 nm, wide.
  passed = Filter { bandwidth_nm: 3.5363 }.transmit(pulse, grid)
  expect (passed.energy_pj(grid) / pulse.energy_pj(grid)).is_near(0.70711, 1e-4)
}

test "a filter passes its own color and blocks a redder one" {
  grid = test_grid()
  pulse = gaussian(grid, 1.0, 2.0)
  filter = Filter { bandwidth_nm: 12.0, center_nm: 1542.0, order: 4.0 }
  expect filter.transmit(detuned(pulse, grid, 1.0), grid)
    .energy_pj(grid)
    .is_near(pulse.energy_pj(grid), 1e-4)
  expect filter.transmit(detuned(pulse, grid, -0.5), grid).energy_pj(grid) < 1e-7
}

test "a fast absorber loses less of brighter light" {
  (power_w, transmission) = each((1e-9, 0.5), (10.0, 0.7), (30.0, 0.8))
  grid = test_grid()
  absorber = Absorber { depth: 0.4, saturation_w: 10.0, fixed_loss: 0.1 }
  passed = absorber.transmit(gaussian(grid, power_w, 1.0), grid)
  expect (passed.powers_w()[256] / power_w).is_near(transmission, 1e-9)
}

test "a slow absorber recovers after a pulse, and not before it" {
  grid = test_grid()
  field = field_of(grid, time => if -4.0 <= time < 0.0 { 1e3 } else { 1e-6 })
  powers =
    Absorber { depth: 0.5, saturation_w: 1.0, recovery_ps: 2.0 }.transmit(field, grid).powers_w()

  // Sample 288 is at 2 ps, and the pulse ends half a sample before 0.
  since_ps = 2.0 + grid.sample_ps() / 2.0
  expect (powers[288] / 1e-12).is_near(1.0 - 0.5 * (1.0 - (-since_ps / 2.0).exp()), 1e-5)
  expect (powers[190] / 1e-12).is_near(0.5, 1e-9)
}

test "a tap sends out its fraction and keeps the rest" (percent: Percent) {
  grid = test_grid()
  pulse = gaussian(grid, 100.0 / 1.064467, 1.0)  // 100 pJ
  tap = Tap { fraction: F64(percent) / 100.0 }
  expect tap.output(pulse).energy_pj(grid).is_near(F64(percent), 1e-4)
  expect tap.transmit(pulse).energy_pj(grid).is_near(F64(100 - percent), 1e-4)
}

test "no filter or absorber adds energy" (
  width_nm: Percent,
  depth: Percent,
  recovery_ps: u8,
  peak_w: u16,
) {
  grid = test_grid()
  pulse = gaussian(grid, F64(peak_w), 1.0)
  absorber = Absorber { depth: F64(depth) / 99.0, saturation_w: 5.0, recovery_ps: F64(recovery_ps) }
  expect absorber.transmit(pulse, grid).energy_pj(grid) <= pulse.energy_pj(grid)
  expect Filter { bandwidth_nm: F64(width_nm) }.transmit(pulse, grid).energy_pj(grid)
    <= pulse.energy_pj(grid)
}
