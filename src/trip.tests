import ./shapes { gaussian_of_energy, test_grid }

test "less than a photon isn't dead while it's growing" {
  (before_pj, after_pj, has_died) =
    each((1.3e-7, 1.2e-7, true), (0.0, 0.0, true), (1e-8, 1.2e-7, false), (1.0, 1.3e-7, false))
  pulse = gaussian_of_energy(test_grid(), 1.0)
  expect is_dying_out(pulse.scaled(before_pj), pulse.scaled(after_pj), test_grid(), :strict)
    == has_died
}
