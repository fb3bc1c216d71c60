import format { Flat }
import ./noise { Noise }
import ./shapes { gaussian, mismatch, test_grid }

const glass = Fiber { length_m: 0.2, beta2_ps2_per_km: 20.0, gamma_per_w_km: 3.0 }

const doped = Amplifier {
  fiber: Flat(glass),
  gain_db: 1.0,
  saturation_pj: 10.0,
  bandwidth_nm: 40.0,
}

const band = Filter { bandwidth_nm: 20.0 }
const mirror = Absorber { depth: 0.1, saturation_w: 10.0 }

type Kind = fiber | amplifier | filter | absorber
type Kinds = List<Kind> where it.size <= 5

fn part_of(kind: Kind) -> Part {
  match kind {
    :fiber => :fiber(glass)
    :amplifier => :amplifier(doped)
    :filter => :filter(band)
    :absorber => :absorber(mirror)
  }
}

fn by_hand(kinds: [Kind], take field: Field) -> Field {
  grid = test_grid()
  next = match kinds.first() else return field {
    :fiber => glass.transmit(field, grid, StepLimits {})
    :amplifier => doped.transmit(field, grid, StepLimits {}, 2.0)
    :filter => band.transmit(field, grid)
    :absorber => mirror.transmit(field, grid)
  }

  by_hand(kinds[1..], next)
}

fn cavity_of(take parts: Parts) -> Cavity {
  Cavity { parts, grid: test_grid(), steps: StepLimits {}, pump: 2.0 }
}

test "a trip is its parts one after another, wherever the tap is" (early: Kinds, late: Kinds) {
  tap = Tap { fraction: 0.3 }
  parts = early.map(kind => part_of(kind)) + [Part.tap(tap)] + late.map(kind => part_of(kind))
  pulse = gaussian(test_grid(), 10.0, 1.0)
  trip = cavity_of(parts).round_trip(pulse)

  at_tap = by_hand(early, pulse)
  expect mismatch(trip.output, tap.output(at_tap)) == 0.0
  expect mismatch(trip.circulating, by_hand(late, tap.transmit(at_tap))) == 0.0
}

test "without a pump, no chain of parts adds energy" (early: Kinds, late: Kinds, seed: Int) {
  grid = test_grid()
  tap = Part.tap(Tap { fraction: 0.3 })
  var cavity = cavity_of(early.map(kind => part_of(kind)) + [tap] + late.map(kind => part_of(kind)))
  cavity.pump = 0.0
  trip = cavity.round_trip(Noise { energy_pj: 100.0 }.burst(grid, seed))
  left_pj = trip.circulating.centered(grid).energy_pj(grid) + trip.output.energy_pj(grid)
  expect left_pj <= 100.0 + 1e-10

  // Only filters and absorbers lose any.
  if (early + late).all(kind => kind is :fiber | :amplifier) {
    expect left_pj.is_near(100.0, 1e-10)
  }
}

test "an absorber after the tap sees dimmer light than one before it" {
  (tap, absorber) =
    (Part.tap(Tap { fraction: 0.5 }), Part.absorber(Absorber { depth: 0.6, saturation_w: 10.0 }))
  pulse = gaussian(test_grid(), 20.0, 1.0)
  expect cavity_of([absorber, tap]).round_trip(pulse).circulating.powers_w()[256].is_near(8.0, 1e-9)
  expect cavity_of([tap, absorber]).round_trip(pulse).circulating.powers_w()[256].is_near(7.0, 1e-9)
}

test "light at an edge spoils a trip, even if a later part would bring it back" {
  stretcher = Fiber { length_m: 300.0, beta2_ps2_per_km: 20.0, gamma_per_w_km: 0.0 }
  compressor = Fiber { ..stretcher, beta2_ps2_per_km: -20.0 }
  var cavity = cavity_of([:fiber(stretcher), :fiber(compressor), :tap(Tap { fraction: 0.5 })])
  cavity.steps.max_length_m = 300.0
  expect cavity.round_trip(gaussian(test_grid(), 1.0, 1.0)) fails :time_edge
}
