import ./shapes {
  added, detuned, field_of, gaussian, gaussian_area, gaussian_of_energy, mismatch, test_grid,
}

test "a spectrum has its field's energy and color, and turns back into it" {
  grid = test_grid()
  field = detuned(gaussian(grid, 3.0, 1.0, at_ps: 2.0), grid, 1.5)
  spectrum = field.into_spectrum(grid)
  expect field.energy_pj(grid).is_near(3.0 * gaussian_area, 1e-5)
  expect total_power(spectrum.samples).is_near(total_power(field.samples), 1e-10)
  expect average(spectrum.samples, at => grid.offset_thz(at)) is some(mean)
    and mean.is_near(1.5, 1e-9)
  expect mismatch(spectrum.into_field(grid), field) < 1e-14
}

test "light at either end of either window is refused" {
  grid = test_grid()
  side = each(-1.0, 1.0)
  expect gaussian(grid, 1.0, 1.0, at_ps: 14.0 * side).into_spectrum(grid) fails :time_edge
  expect detuned(gaussian(grid, 1.0, 1.0), grid, 7.0 * side)
    .into_spectrum(grid) fails :frequency_edge
}

test "the edge is the outer sixteenth, and may hold one part in ten thousand" {
  at = each(0, 3, 4, 59, 60, 63)
  share = each(0.9e-4, 1.1e-4)
  var samples = List.filled(64, complex.zero)
  samples[32].re = (1.0 - share).sqrt()
  samples[at].im = share.sqrt()
  (field, grid) = (Field { samples }, Grid.new(64, 32.0, 1550.0))
  if share > 1e-4 and (at < 4 or at >= 60) {
    expect field.check(grid, :strict) fails :time_edge
  } else {
    field.check(grid, :strict)
  }
}

test "a field that has overflowed is refused" {
  value = each(F64.nan(), F64.infinity(), 1e200)
  expect field_of(test_grid(), time => if time == 0.0 { value } else { 0.0 })
    .check(test_grid(), each(EdgeRule.all)) fails :overflow
}

test "light at an edge is only excused if the rule says so, and it's under one photon in all" {
  // A photon is 1.2816e-7 pJ, and about half of this pulse is at the edge.
  grid = test_grid()
  pulse = gaussian_of_energy(grid, 1.0, at_ps: 14.0)
  expect pulse.scaled(1.28e-7).check(grid, :excuses_faint_light) succeeds
  expect pulse.scaled(1.29e-7).check(grid, :excuses_faint_light) fails :time_edge
  expect pulse.scaled(1e-100).check(grid, :strict) fails :time_edge
}

test "centering undoes a drift, even of part of a sample" {
  grid = test_grid()
  drifted = gaussian(grid, 1.0, 1.0, at_ps: each(-9.0, 0.0, 0.013, 5.4))
  expect mismatch(drifted.centered(grid), gaussian(grid, 1.0, 1.0)) < 1e-12
}

test "centering never wraps a second pulse around the window" {
  grid = test_grid()
  pair = added(gaussian(grid, 100.0, 0.5, at_ps: 12.0), gaussian(grid, 1.0, 0.5, at_ps: -12.0))
  expect pair.centered(grid) fails :time_edge
}

test "darkness stays dark" {
  grid = test_grid()
  expect field_of(grid, _ => 0.0).centered(grid).energy_pj(grid) == 0.0
}
