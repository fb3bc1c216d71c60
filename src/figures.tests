import ./fourier { Plan }
import ./shapes { detuned, gaussian, sech, test_grid }

// On the test grid, a Gaussian that's much narrower or wider than these reaches an edge. Even these
// lose enough of their tails to change a width by 0.3%.
type WidthInTenthsOfSamples = Int where 18 <= it <= 1250

fn figures_of(take field: Field) -> Figures {
  Figures.of(Snapshot.of(field, test_grid(), 0.01), test_grid())
}

test "a Gaussian pulse has the textbook's figures, wherever it is" {
  grid = test_grid()
  pulse = detuned(gaussian(grid, 50.0, 0.8, at_ps: each(0.0, 3.03)), grid, 1.0)
  snapshot = Snapshot.of(pulse, grid, 0.01)
  figures = Figures.of(snapshot, grid)
  expect snapshot.pulses == 1
  expect figures.duration_ps.is_near(0.8, 0.002)
  expect figures.energy_pj.is_near(42.5787, 0.001)
  expect figures.peak_w.is_near(50.0, 1e-9)
  expect figures.center_nm.is_near(1542.027, 0.001)
  expect figures.bandwidth_nm.is_near(4.375, 0.005)
  expect figures.time_bandwidth_product.is_near(0.4413, 0.001)
  expect (snapshot.spectrum_pj_per_thz.sum() * grid.sample_thz()).is_near(42.5787, 0.001)
}

test "a soliton has the textbook's figures" {
  grid = test_grid()
  figures = figures_of(sech(grid, 40.0, 0.5))
  expect figures.duration_ps.is_near(0.8814, 0.002)
  expect figures.energy_pj.is_near(40.0, 1e-9)
  expect figures.time_bandwidth_product.is_near(0.3148, 0.001)
  expect figures.pedestal_share.is_near(1.0 - (4.0 * F64(1).asinh()).tanh(), 1e-8)
}

test "a soliton that only just fits the frequency window has its true duration" {
  grid = test_grid()
  figures = figures_of(sech(grid, 40.0, 0.08))
  expect figures.duration_ps.is_near(1.76275 * 0.08, 0.001)
}

test "a pulse that only just fits the time window has its true bandwidth" {
  grid = test_grid()
  pulse = detuned(gaussian(grid, 1.0, 8.0), grid, grid.sample_thz() / 2.0)

  // It would be 0.055159 THz if the window didn't cut off its tails.
  expect figures_of(pulse).bandwidth_thz.is_near(0.055323, 1e-5)
}

test "a Gaussian's figures are right to 0.5%, however few samples wide it or its spectrum is" (
  in_time: WidthInTenthsOfSamples,
  in_color: WidthInTenthsOfSamples,
  delay: u8,
  detuning: u8,
) {
  grid = test_grid()
  duration_ps = F64(in_time) / 10.0 * grid.sample_ps()
  narrowest_thz = 0.441271 / duration_ps
  bandwidth_thz = max(F64(in_color) / 10.0 * grid.sample_thz(), narrowest_thz)
  offset_thz = F64(detuning) / 256.0 * grid.sample_thz()
  at_ps = F64(delay) / 256.0 * grid.sample_ps()

  // A chirp widens the spectrum, and leaves the power alone.
  chirp = ((bandwidth_thz / narrowest_thz).powi(2) - 1.0).sqrt()
  var pulse = detuned(gaussian(grid, 50.0, duration_ps, at_ps), grid, offset_thz)
  for at, edit sample in pulse.samples {
    phase = 2.0 * F64(2).ln() * chirp * ((grid.time_ps(at) - at_ps) / duration_ps).powi(2)
    sample = sample * rotation(phase)
  }

  figures = figures_of(pulse)
  expect figures.duration_ps.is_near(duration_ps, 0.005 * duration_ps)
  expect figures.peak_w.is_near(50.0, 0.25)
  expect figures.bandwidth_thz.is_near(bandwidth_thz, 0.005 * bandwidth_thz)
  expect figures.center_nm.is_near(grid.wavelength_nm(offset_thz), 0.005 * figures.bandwidth_nm)
}

test "the brightest and faintest light that can be computed has the same widths and pedestal" {
  grid = test_grid()
  figures = figures_of(gaussian(grid, each(1e-280, 5e306), 0.8))
  expect figures.time_bandwidth_product.is_near(0.4413, 0.0001)
  expect figures.pedestal_share.is_near(2.4816e-6, 1e-9)
}

test "a pulse whose four durations fill the window has no pedestal" {
  grid = test_grid()
  figures = figures_of(gaussian(grid, 1.0, 8.1))
  expect figures.pedestal_share == 0.0 and json.encode(figures).contains(`"pedestal_share":0,`)
}

// A Gaussian on the test grid, from 3 to 54 samples wide and within 80 samples of the middle.
data Lobe { height: u8, width: u8, delay: i8, detuning: i8, phase: u8 }
type Lobes = List<Lobe> where 1 <= it.size <= 4

fn amplitude_at(lobes: [Lobe], position: F64) -> Complex {
  var sum = complex.zero
  for lobe in lobes {
    offset = position - 256.0 - F64(lobe.delay) * 0.62
    envelope = (-2.0 * (offset / (3.0 + F64(lobe.width) / 5.0)).powi(2)).exp2()
    turns = F64(lobe.detuning) / 1280.0 * offset + F64(lobe.phase) / 257.0
    sum = sum + rotation(tau * turns) * (envelope * (1.0 + F64(lobe.height) / 16.0))
  }

  sum
}

// The power at 64 points to a sample, by padding the spectrum with darkness.
fn magnified(field: Field) -> List<F64> {
  colors = (copy field).into_spectrum(test_grid()).samples.map(color => color.conjugate())
  var padded = colors + List.filled(512 * 63, complex.zero)
  Plan.new(512 * 64).transform(edit padded)
  padded.map(point => point.power())
}

fn true_pedestal(field: Field) -> F64 {
  powers = magnified(field)
  top = powers.find_max_by(power => power) else panic("there are points")
  (early, late) = (powers[top] - powers[top - 1], powers[top] - powers[top + 1])
  half = (powers[top] + (early - late).powi(2) / (8.0 * (early + late))) / 2.0
  first = powers.find_where(power => power >= half) else panic("there's a peak")
  last = powers.find_last_where(power => power >= half) else panic("there's a peak")
  start = F64(first) - (powers[first] - half) / (powers[first] - powers[first - 1])
  end = F64(last) + (powers[last] - half) / (powers[last] - powers[last + 1])

  var outside = 0.0
  for at, power in powers {
    beyond = (F64(at) - (start + end) / 2.0).abs() - 2.0 * (end - start)
    outside += power * (beyond + 0.5).clamp(0.0, 1.0)
  }

  outside / powers.sum()
}

fn expect_true_pedestal(lobes: [Lobe]) {
  field = Field { samples: List.filled_by(512, at => amplitude_at(lobes, F64(at))) }
  figures = figures_of(field)
  expect figures.pedestal_share.is_near(true_pedestal(field), 1e-5)
    and figures.pedestal_share >= 0.0
}

test "any light's pedestal is right to 0.001 of a percentage point" (lobes: Lobes) {
  expect_true_pedestal(lobes)
}

test "a narrow spike on a broad shoulder has its true pedestal, wherever the samples fall" (
  height: u8,
  delay: i8,
  detuning: i8,
  phase: u8,
) {
  // The shoulder has about a third of the peak power.
  shoulder = Lobe { height: 200, width: 255, delay: 0, detuning: 0, phase: 0 }
  spike = Lobe { height: 100 + height / 4, width: 0, delay: delay / 8, detuning, phase: phase / 16 }
  expect_true_pedestal([shoulder, spike, Lobe { ..shoulder, delay: -120, height: 180 }])
}
