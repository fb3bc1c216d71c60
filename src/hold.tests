import ./light { Field }

const strict = Settling { hold_trips: 3, energy_tolerance: 0.01, shape_tolerance: 0.01 }

fn steady() -> Snapshot {
  Snapshot {
    energy_pj: 100.0,
    pulses: 1,
    powers_w: [1.0, 8.0, 1.0],
    spectrum_pj_per_thz: [2.0, 6.0, 2.0],
    field: Field { samples: [] },
  }
}

// The number of the first trip on which the output has held.
fn settles_on(outputs: [Snapshot]) -> Int? {
  var hold = Hold.new(strict)
  for at, output in outputs {
    if hold.observe(output) { return at + 1 }
  }

  none
}

test "a steady output has held once the required trips have followed it" {
  expect settles_on(List.filled(3, steady())) is none
  expect settles_on(List.filled(9, steady())) == 4
}

test "a change of energy, shape, spectrum or count starts the wait again" {
  var outputs = List.filled(9, steady())
  outputs[3] = each(
    Snapshot { ..steady(), energy_pj: 101.1 },
    Snapshot { ..steady(), energy_pj: 98.9 },
    Snapshot { ..steady(), energy_pj: F64.nan() },
    Snapshot { ..steady(), powers_w: [1.1, 7.8, 1.1] },
    Snapshot { ..steady(), spectrum_pj_per_thz: [1.8, 6.0, 2.2] },
    Snapshot { ..steady(), pulses: 2 },
  )

  expect settles_on(outputs) == 8
}

test "jitter inside the tolerance holds" {
  expect settles_on(List.filled_by(9, trip => Snapshot {
    ..steady(),
    energy_pj: 100.0 + 0.9 * F64(trip % 2),
  })) == 4
}

test "a creep that's small on each trip never holds" {
  expect settles_on(List.filled_by(50, trip => Snapshot {
    ..steady(),
    energy_pj: F64(1.004).powi(trip),
  })) is none
}

test "darkness never holds" {
  dark = Snapshot {
    ..steady(),
    energy_pj: 0.0,
    pulses: 0,
    powers_w: [0.0],
    spectrum_pj_per_thz: [0.0],
  }

  expect settles_on(List.filled(9, dark)) is none
}
