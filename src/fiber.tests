// Each expected answer is a textbook's exact solution.
import ./shapes { detuned, gaussian, mismatch, sech, test_grid }

type Decades = Int where 6 <= it <= 12

fn through(fiber: Fiber, take field: Field) -> Field {
  fiber.transmit(field, test_grid(), StepLimits {})
}

fn arrival_ps(field: Field) -> F64 {
  grid = test_grid()
  light.average(field.samples, at => grid.time_ps(at)) else panic("the field is dark")
}

fn ideal_amplifier(saturation_pj: Positive, bandwidth_nm: Positive) -> Amplifier {
  fiber = Fiber { length_m: 2.0, beta2_ps2_per_km: 0.0, gamma_per_w_km: 0.0 }
  Amplifier { fiber: Flat(fiber), gain_db: 20.0, saturation_pj, bandwidth_nm }
}

test "dispersion spreads a Gaussian pulse" {
  grid = test_grid()
  fiber = Fiber { length_m: 50.0, beta2_ps2_per_km: each(-20.0, 20.0), gamma_per_w_km: 0.0 }
  spread = F64(1).hypot(4.0 * F64(2).ln())
  expected = gaussian(grid, 1.0 / spread, spread).powers_w()
  for at, power in through(fiber, gaussian(grid, 1.0, 1.0)).powers_w() {
    expect power.is_near(expected[at], 1e-9)
  }
}

test "blue light is late under normal dispersion" {
  fiber = Fiber { length_m: 10.0, beta2_ps2_per_km: 20.0, gamma_per_w_km: 0.0 }
  blue = detuned(gaussian(test_grid(), 1.0, 1.0), test_grid(), 1.0)
  expect arrival_ps(through(fiber, blue)).is_near(0.2 * tau, 1e-9)
}

test "third-order dispersion delays a pulse" {
  fiber = Fiber {
    length_m: 10.0,
    beta2_ps2_per_km: 0.0,
    gamma_per_w_km: 0.0,
    beta3_ps3_per_km: 10.0,
  }

  expect arrival_ps(through(fiber, gaussian(test_grid(), 1.0, 1.0)))
    .is_near(0.1 * F64(2).ln(), 1e-9)
}

test "intensity turns the phase by gamma times power times length" {
  fiber = Fiber { length_m: 2.0, beta2_ps2_per_km: 0.0, gamma_per_w_km: 5.0 }
  peak = through(fiber, gaussian(test_grid(), 200.0, 1.0)).samples[256]
  expect peak.im.atan2(peak.re).is_near(2.0, 1e-9) and peak.power().is_near(200.0, 1e-9)
}

fn soliton_error(max_length_m: Positive) -> F64 {
  grid = test_grid()
  fiber = Fiber { length_m: 25.0, beta2_ps2_per_km: -20.0, gamma_per_w_km: 2.0 }
  soliton = sech(grid, 40.0, 0.5)
  turned = Field { samples: soliton.samples.map(sample => sample * rotation(1.0)) }
  mismatch(fiber.transmit(soliton, grid, StepLimits { max_length_m }), turned)
}

test "a soliton keeps its shape, and half the step gives a quarter of the error" {
  expect soliton_error(0.1) < 1e-4
  expect (soliton_error(0.5) / soliton_error(0.25)).is_near(4.0, 0.05)
}

test "a second-order soliton narrows, and comes back after its period" {
  half_period = Fiber { length_m: 12.5 * tau / 8.0, beta2_ps2_per_km: -20.0, gamma_per_w_km: 2.0 }
  narrowed = through(half_period, sech(test_grid(), 160.0, 0.5))
  expect peak_power(narrowed.samples).is_near(640.0, 2.0)
  expect peak_power(through(half_period, narrowed).samples).is_near(160.0, 0.5)
}

test "a passive fiber changes energy only by its loss" (beta2: i8, gamma: u8, loss: u8) {
  grid = test_grid()
  fiber = Fiber {
    length_m: 0.5,
    beta2_ps2_per_km: F64(beta2),
    gamma_per_w_km: F64(gamma),
    loss_db_per_km: F64(loss),
  }

  pulse = gaussian(grid, 5.0, 1.0)
  kept = through(fiber, pulse).energy_pj(grid) / pulse.energy_pj(grid)
  expect (10.0 * kept.log10()).is_near(-F64(loss) * 0.0005, 1e-10)
}

test "weak light gets the small-signal gain times the pump, and half at the band's edge" {
  (pump, offset_thz, expected_db) =
    each((0.0, 0.0, 0.0), (1.0, 0.0, 20.0), (1.5, 0.0, 30.0), (1.0, 4.0, 10.0))
  grid = test_grid()
  pulse = detuned(gaussian(grid, 1e-9, 5.0), grid, offset_thz)
  output = ideal_amplifier(100.0, 64.11).transmit(pulse, grid, StepLimits {}, pump)
  expect (10.0 * (output.energy_pj(grid) / pulse.energy_pj(grid)).log10()).is_near(
    expected_db,
    0.01,
  )
}

test "strong light saturates the gain" {
  grid = test_grid()
  pulse = gaussian(grid, each(1.0, 30.0, 1000.0), 1.0)
  before_pj = pulse.energy_pj(grid)
  after_pj = ideal_amplifier(50.0, 1e6).transmit(pulse, grid, StepLimits {}, 1.0).energy_pj(grid)
  expect ((after_pj / before_pj).ln() + (after_pj - before_pj) / 50.0).is_near(F64(100).ln(), 2e-3)
}

test "a lossy amplifier keeps the energy at which its gain equals its loss" {
  // 10 dB/m of gain is saturated to 2 dB/m by four times the saturation energy.
  grid = test_grid()
  var amplifier = ideal_amplifier(50.0, 1e9)
  amplifier.fiber.value.loss_db_per_km = 2000.0
  pulse = gaussian(grid, 1.0, 1.0)
  balanced = pulse.scaled(200.0 / pulse.energy_pj(grid))
  expect amplifier.transmit(balanced, grid, StepLimits {}, 1.0).energy_pj(grid).is_near(200.0, 1e-9)
}

test "a step is shortened by intensity, and by gain and loss even if they cancel" {
  grid = test_grid()
  fiber = Fiber { length_m: 1.0, beta2_ps2_per_km: 0.0, gamma_per_w_km: 2.0 }
  var medium = Medium.new(fiber, none, grid)
  expect medium.longest_step_m(1000.0, 1.0, grid, StepLimits {}).is_near(0.025, 1e-12)

  medium.loss_per_m = 5.0
  medium.gain = Gain { unsaturated_per_m: 10.0, saturation_pj: 1.0, shape: [] }
  expect medium.longest_step_m(1000.0, 1.0, grid, StepLimits {}).is_near(0.01, 1e-12)
}

test "a pulse can't wrap right around the window inside a fiber, however long the steps" {
  grid = test_grid()
  fiber = Fiber { length_m: 32.0 / (0.02 * tau * 5.0), beta2_ps2_per_km: 20.0, gamma_per_w_km: 0.0 }
  pulse = detuned(gaussian(grid, 1.0, 2.0, at_ps: -8.0), grid, 5.0)
  expect fiber.transmit(pulse, grid, StepLimits { max_length_m: 1e6 }) fails :time_edge
}

test "a pulse can't wrap around the window inside a fiber with only third-order dispersion" {
  grid = test_grid()
  fiber = Fiber {
    length_m: 2.0 * 32.0 / (0.001 / 2.0 * (tau * 5.0).powi(2)),  // It would go around twice.
    beta2_ps2_per_km: 0.0,
    gamma_per_w_km: 0.0,
    beta3_ps3_per_km: each(-1.0, 1.0),
  }

  pulse = detuned(gaussian(grid, 1.0, 2.0), grid, each(-5.0, 5.0))
  expect fiber.transmit(pulse, grid, StepLimits { max_length_m: 1e6 }) fails :time_edge
}

test "no color moves more than a sixteenth of the window in one step" (beta2: i8, beta3: i8) {
  grid = Grid.new(64, each(1.0, 32.0), 1550.0)
  fiber = Fiber {
    length_m: 1.0,
    beta2_ps2_per_km: F64(beta2),
    gamma_per_w_km: 0.0,
    beta3_ps3_per_km: F64(beta3) / 10.0,
  }

  medium = Medium.new(fiber, none, grid)
  step_m = medium.longest_step_m(1.0, 1.0, grid, StepLimits { max_length_m: 1e9 })

  // A color's delay is the slope of the phase. A whole turn between two samples is a whole window.
  for at in 1..grid.size {
    turns = (medium.phase_per_m[at] - medium.phase_per_m[at - 1]) * step_m / tau
    expect turns.abs() <= 1.0 / 16.0
  }
}

test "a spectrum that reaches the edge inside a fiber is refused, though it would narrow again" {
  grid = Grid.new(128, 32.0, 1550.0)
  period = Fiber { length_m: 12.5 * tau / 4.0, beta2_ps2_per_km: -20.0, gamma_per_w_km: 2.0 }
  soliton = sech(grid, 160.0, 0.5)
  _ = soliton.into_spectrum(grid)
  expect period.transmit(soliton, grid, StepLimits {}) fails :frequency_edge
}

test "steps too short to count are refused, and don't loop forever" {
  fiber = Fiber { length_m: 1.0, beta2_ps2_per_km: 0.0, gamma_per_w_km: 1e300 }
  expect through(fiber, gaussian(test_grid(), 1.0, 1.0)) fails :overflow
}

test "a fiber with an enormous loss is crossed promptly, and leaves darkness" {
  fiber = Fiber {
    length_m: 4.0,
    beta2_ps2_per_km: -22.0,
    gamma_per_w_km: 1.3,
    loss_db_per_km: 1e12,
  }

  grid = Grid.new(64, 16.0, 1550.0)
  expect fiber.transmit(gaussian(grid, 1.0, 1.0), grid, StepLimits {}).energy_pj(grid) == 0.0
}

test "once the light has gone, no loss, gain or length makes a fiber slow" (
  loss: Decades,
  gain: Decades,
) {
  grid = Grid.new(64, 16.0, 1550.0)
  var amplifier = ideal_amplifier(50.0, 40.0)
  amplifier.fiber.value.length_m = each(10.0, 1000.0)
  amplifier.fiber.value.loss_db_per_km = F64(10).powi(loss)
  dark = amplifier.transmit(gaussian(grid, 1.0, 1.0), grid, StepLimits {}, 1.0)
  expect dark.energy_pj(grid) == 0.0
  expect amplifier.transmit(dark, grid, StepLimits {}, F64(10).powi(gain)).energy_pj(grid) == 0.0
}
