import math { pi }
import ./complex { rotation }
import ./shapes { added, detuned, gaussian, test_grid }

fn after(take field: Field, gdd_ps2: Finite) -> Compressed {
  measure(Snapshot.of(field, test_grid(), 0.01), test_grid(), gdd_ps2, 0.01)
}

// How many times longer a Gaussian that's 0.5 ps wide becomes.
fn stretch(gdd_ps2: F64) -> F64 { (1.0 + (4.0 * F64(2).ln() * gdd_ps2 / 0.25).powi(2)).sqrt() }

// That Gaussian, peaking at 100 W, after 0.4 ps² of normal dispersion. Its red end comes first.
fn chirped() -> Field {
  var field = gaussian(test_grid(), 100.0 / stretch(0.4), 0.5 * stretch(0.4))
  rate = (1.0 - stretch(0.4).powi(-2)) / 0.4
  for at, edit sample in field.samples {
    sample = sample * rotation(-rate / 2.0 * test_grid().time_ps(at).powi(2))
  }

  field
}

test "negative dispersion undoes a normal chirp by the exact law, whatever the pulse's color" {
  gdd_ps2 = each(-1.0, -0.4, -0.25, 0.0, 1e-300, 0.2)
  found = after(detuned(chirped(), test_grid(), each(0.0, 0.5)), gdd_ps2)
  expect found.gdd_ps2 == gdd_ps2
  expect (found.duration_ps / stretch(0.4 + gdd_ps2)).is_near(0.5, 1e-4)
  expect (found.peak_w * stretch(0.4 + gdd_ps2)).is_near(100.0, 0.01)
  expect found.pedestal_share < 1e-5
}

test "a side lobe is measured as pedestal, even if it's bright enough to be a pulse" {
  grid = test_grid()
  found = after(added(gaussian(grid, 90.0, 0.5), gaussian(grid, 10.0, 0.5, at_ps: 4.0)), 0.05)
  expect (found.duration_ps / stretch(0.05)).is_near(0.5, 1e-4)
  expect found.pedestal_share.is_near(0.1, 1e-5)
}

test "light that's spread to the edge of the time window has no figures" {
  expect after(chirped(), each(2.0, -3.0, 1e6, -1e12)) fails Invalid.time_edge
}

test "light can't wrap around the time window and pass for a pulse" {
  // This much turns every color by whole turns, and would give back the very same samples.
  expect after(chirped(), 32.0 * 32.0 / pi) fails Invalid.time_edge

  // This delays a pulse that's 5 THz to the blue by one whole window.
  blue = detuned(gaussian(test_grid(), 1.0, 2.0), test_grid(), 5.0)
  expect after(blue, 32.0 / (10.0 * pi)) fails Invalid.time_edge
}

test "numbers that are too large or too small to compute give no figures" {
  expect after(chirped(), each(1e30, F64.max_value(), -F64.max_value())) fails Invalid.overflow

  faint = gaussian(test_grid(), 4e-292, 0.5)
  expect (after(faint, 0.0).peak_w / 4e-292).is_near(1.0, 1e-4)
  expect after(faint, 0.6) fails Invalid.overflow
}
