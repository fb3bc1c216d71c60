import format { Flat }
import ./cavity { Part }
import ./fiber { Amplifier, Fiber, StepLimits }
import ./hold { Settling }
import ./lasers { quick_laser }
import ./light { Invalid }
import ./optics { Absorber, Filter, Tap }
import ./shapes { detuned, gaussian }

type Decades = Int where 0 <= it <= 20
type OffsetNm = Int where -30 <= it <= 30
type ApartNm = Int where 16 <= it <= 60
type Order = Int where 1 <= it <= 4
type TapPosition = Int where 0 <= it <= 2

fn run_at(pump: F64, seed: Int = 1, max_trips: Int = 100) -> Outcome {
  laser = design.parse(quick_laser.replace(`"max_trips": 100`, "\"max_trips\": {max_trips}"))
  simulate(laser, pump, seed)
}

test "different noise grows into the same stable pulse" {
  outcome = run_at(1.0, seed: each(1, 2))
  expect outcome.verdict == :stable
  finding = outcome.finding else panic("the run is valid")
  expect finding.output.energy_pj.is_near(74.4, 0.02)
  expect finding.history[0].pulses > 2
  for reading in finding.history.last_items(21) {
    expect reading.pulses == 1 and reading.energy_pj.is_near(finding.output.energy_pj, 0.015)
  }
}

test "a pulse that's one trip short of its hold isn't stable" {
  needed = run_at(1.0).trips
  expect run_at(1.0, max_trips: needed).verdict == :stable
  expect run_at(1.0, max_trips: needed - 1).verdict is :unsettled(_)
}

test "a weak pump lets the light die" { expect run_at(each(0.0, 0.5)).verdict == :collapsed }

test "a strong pump makes a pulse breathe, and a stronger one splits it" {
  expect run_at(1.25).verdict is :breathing(found, _) and found.period_trips == 2.0
  expect run_at(1.625).verdict == :multiple(3, 3, has_held: true)
}

test "side lobes count as pulses if they reach the file's faintest_pulse" {
  // At a pump of 1 they have 0.38% of the peak power, and at 1.625 they have 1.09%.
  three = Verdict.multiple(3, 3, has_held: true)
  (pump, faintest_pulse, expected) =
    each((1.0, 0.004, Verdict.stable), (1.0, 0.003, three), (1.625, 0.012, Verdict.stable))
  laser = design.parse(
    quick_laser.replace(`"max_trips"`, "\"faintest_pulse\": {faintest_pulse}, \"max_trips\"")
  )

  expect simulate(laser, pump, 1).verdict == expected
}

test "light that spreads in time or in color invalidates the run" {
  expect simulate(design.parse(quick_laser), 0.75, 1).verdict == :invalid(:time_edge, :cavity)
  expect simulate(design.parse(quick_laser), 10.0, 1).verdict == :invalid(:frequency_edge, :cavity)
}

test "noise that starts at an edge is invalid on the first trip" {
  var laser = design.parse(quick_laser)
  laser.noise.duration_ps = 20.0
  expect simulate(laser, 1.0, 1) == Outcome.invalid(:time_edge, 1, :cavity)
}

test "noise that starts at an edge is invalid, even if the first part would dim the edges" {
  var laser = design.parse(quick_laser)
  laser.parts = laser.parts[3..] + laser.parts[..3]
  laser.noise.energy_pj = 1000.0
  laser.noise.duration_ps = 6.0
  laser.noise.bandwidth_nm = 3.0
  expect laser.parts[0] is :absorber(_)
  expect simulate(laser, 1.0, 4) == Outcome.invalid(:time_edge, 1, :cavity)
}

test "carried light that starts at an edge is invalid on the first trip" {
  laser = design.parse(quick_laser)
  late = gaussian(laser.grid(), 1.0, 1.0, at_ps: 9.0)
  blue = detuned(gaussian(laser.grid(), 1.0, 1.0), laser.grid(), 12.0)
  (carried, reason) = each((late, Invalid.time_edge), (blue, Invalid.frequency_edge))
  expect simulate_from(laser, 1.0, 1, carried)
    == Ending { outcome: Outcome.invalid(reason, 1, :cavity), next: none }
}

test "a run leaves light to carry on with, unless it collapsed or was invalid" {
  (pump, word, leaves_light) = each(
    (0.5, "collapsed", false),
    (0.75, "invalid", false),
    (1.0, "stable", true),
    (1.25, "breathing", true),
    (1.625, "multiple", true),
  )

  ending = simulate_from(design.parse(quick_laser), pump, 1, none)
  expect ending.outcome.verdict.word() == word and (ending.next is not none) == leaves_light
}

test "a carried pulse goes on from where it was, and has to hold all over again" {
  laser = design.parse(quick_laser)
  settled = simulate_from(laser, 1.0, 1, none)
  outcome = simulate_from(laser, 1.0, 1, settled.next).outcome
  finding = outcome.finding else panic("it's valid")
  expect outcome.verdict == :stable and finding.history.size > laser.settling.hold_trips
  expect finding.history[0].pulses == 1 and finding.history[0].energy_pj.is_near(74.4, 0.5)
}

test "a spectrum that overflows invalidates the run" {
  var laser = design.parse(quick_laser)
  laser.window_ps = each(1e200, 1.7e308)
  expect simulate(laser, 1.0, 1) == Outcome.invalid(:overflow, 1, :cavity)
}

test "an output that underflows invalidates the run, unless the light has died" {
  faint = design.parse(quick_laser.replace(`"fraction": 0.5`, `"fraction": 1e-320`))
  expect simulate(faint, 0.75, 1) == Outcome.invalid(:overflow, 1, :cavity)

  var growing = design.parse(quick_laser)
  growing.noise.energy_pj = 1e-300
  expect simulate(growing, 2.0, 1) == Outcome.invalid(:overflow, 1, :cavity)

  var blocked = design.parse(quick_laser)
  blocked.parts.insert(0, :absorber(Absorber { depth: 0.0, saturation_w: 1.0, fixed_loss: 1.0 }))
  expect simulate(blocked, 1.0, 1).verdict == :collapsed
}

test "a laser doesn't collapse just because its filter trims the faint noise that it starts from" {
  var laser = design.parse(quick_laser)
  laser.noise.energy_pj = 1e-7
  expect simulate(laser, 1.1, 1).verdict == :stable
}

test "light collapses if the cavity loses every color, and not if it has gain for one" (
  faintness: Decades,
  offset_nm: OffsetNm,
  seed: Int,
) {
  // At the filter's center a trip loses 3 dB and gains `gain_db`.
  (gain_db, does_lase) = each((0.0, false), (2.0, false), (4.0, true))
  doped = Fiber { length_m: 0.1, beta2_ps2_per_km: 0.0, gamma_per_w_km: 0.0 }
  laser = Design {
    wavelength_nm: 1550.0,
    window_ps: 16.0,
    samples: 256,
    noise: Noise { energy_pj: F64(10).powi(-faintness), duration_ps: 1.0 },
    settling: Settling { hold_trips: 10, max_trips: if does_lase { 20 } else { 100 } },
    parts: [
      :filter(Filter { bandwidth_nm: 10.0, center_nm: 1550.0 + F64(offset_nm) }),
      :amplifier(Amplifier { fiber: Flat(doped), gain_db, saturation_pj: 1e9, bandwidth_nm: 1e6 }),
      :tap(Tap { fraction: 0.5 }),
    ],
  }

  verdict = simulate(laser, 1.0, seed).verdict
  expect verdict is not :invalid(_, _) and (verdict == :collapsed) != does_lase
}

// Its two filters block faint light, so it doesn't start from noise.
const mamyshev_oscillator = """
  \{"wavelength_nm": 1035, "window_ps": 60, "samples": 2048, "parts": [
    \{"type": "amplifier", "length_m": 2, "beta2_ps2_per_km": 23, "gamma_per_w_km": 4,
      "gain_db": 25, "saturation_pj": 5000, "bandwidth_nm": 40},
    \{"type": "filter", "bandwidth_nm": 4, "center_nm": 1029, "order": 2},
    \{"type": "amplifier", "length_m": 2, "beta2_ps2_per_km": 23, "gamma_per_w_km": 4,
      "gain_db": 25, "saturation_pj": 5000, "bandwidth_nm": 40},
    \{"type": "tap", "fraction": 0.8},
    \{"type": "filter", "bandwidth_nm": 4, "center_nm": 1041, "order": 2}]}
  """

test "light that dies between two filters collapses" {
  (pump, trips_by_seed) = each((0.5, [1, 1, 1]), (0.75, [2, 2, 1]), (1.0, [2, 2, 2]))
  for at, trips in trips_by_seed {
    outcome = simulate(design.parse(mamyshev_oscillator), pump, at + 1)
    expect outcome.verdict == :collapsed and outcome.trips == trips
  }
}

test "filters that block each other make any light collapse, however they're arranged" (
  faintness: Decades,
  apart_nm: ApartNm,
  order: Order,
  tap_at: TapPosition,
  seed: Int,
) {
  var parts = [-0.5, 0.5].map(side => Part.filter(Filter {
    bandwidth_nm: 4.0,
    center_nm: 1550.0 + side * F64(apart_nm),
    order: F64(order),
  }))

  parts.insert(tap_at, :tap(Tap { fraction: 0.5 }))
  noise = Noise { energy_pj: F64(10).powi(-faintness) }
  laser = Design { wavelength_nm: 1550.0, window_ps: 64.0, samples: 1024, noise, parts }
  expect simulate(laser, 1.0, seed).verdict == :collapsed
}

// Ways to reach an edge, and about how much of the noise's energy is left when it does.
table Mishap     | share_left: F64 {
  long_noise     | 1.0
  broad_noise    | 1.0
  long_fiber     | 1.0
  narrow_filter  | 0.09
  filter_at_edge | 1e-13
}

test "light at an edge is invalid, unless it's under a photon and collapses on that trip" (
  mishap: Mishap,
  faintness: Decades,
  seed: Int,
) {
  // The edge is reached before the tap, which leaves a billionth of the light.
  glass = Fiber { length_m: 0.1, beta2_ps2_per_km: 0.0, gamma_per_w_km: 0.0 }
  var laser = Design {
    wavelength_nm: 1550.0,
    window_ps: 16.0,
    samples: 64,
    noise: Noise { energy_pj: F64(10).powi(-faintness) },
    steps: StepLimits { max_phase_rad: 1.0 },
    parts: [:tap(Tap { fraction: 1.0 - 1e-9 })],
  }

  match mishap {
    :long_noise => laser.noise.duration_ps = 1000.0
    :broad_noise => laser.noise.bandwidth_nm = 1000.0
    :long_fiber => laser.parts.insert(0, :fiber(Fiber { ..glass, beta2_ps2_per_km: 1e5 }))
    :narrow_filter => {
      laser.noise = Noise { ..laser.noise, duration_ps: 0.7, bandwidth_nm: 0.01 }
      laser.parts.insert(0, :filter(Filter { bandwidth_nm: 0.6, order: 8.0 }))
    }
    :filter_at_edge =>
      laser.parts.insert(0, :filter(Filter { bandwidth_nm: 2.0, center_nm: 1565.5, order: 2.0 }))
  }

  // An amplifier may then more than make up for the tap.
  grows = each(false, true)
  if grows {
    laser.parts.push(:amplifier(Amplifier {
      fiber: Flat(glass),
      gain_db: 95.0,
      saturation_pj: 1e9,
      bandwidth_nm: 1e6,
    }))
  }

  outcome = simulate(laser, 1.0, seed)
  is_faint = laser.noise.energy_pj * mishap.share_left < 1.28e-7  // One photon.
  expect outcome.verdict.word() == if is_faint and not grows { "collapsed" } else { "invalid" }
  expect outcome.trips == 1
}

test "faint light that doesn't die is invalid for the first edge that it reached" {
  // The noise starts at the frequency edge, which the filter clears. Once it has grown past a
  // photon, the fiber spreads it to the time edge, or makes its phase too large to compute.
  (gamma_per_w_km, later_reason) = each((0.0, Invalid.time_edge), (1e300, Invalid.overflow))
  doped = Fiber { length_m: 1.0, beta2_ps2_per_km: 0.0, gamma_per_w_km: 0.0 }
  var laser = Design {
    wavelength_nm: 1550.0,
    window_ps: 16.0,
    samples: 256,
    noise: Noise { energy_pj: 1e-9, bandwidth_nm: 1000.0 },
    parts: [
      :filter(Filter { bandwidth_nm: 20.0 }),
      :amplifier(Amplifier {
        fiber: Flat(doped),
        gain_db: 40.0,
        saturation_pj: 100.0,
        bandwidth_nm: 40.0,
      }),
      :fiber(Fiber { length_m: 100.0, beta2_ps2_per_km: 20.0, gamma_per_w_km }),
      :tap(Tap { fraction: 0.5 }),
    ],
  }

  expect simulate(laser, 1.0, 1) == Outcome.invalid(:frequency_edge, 1, :cavity)

  // Noise that starts clear of the edges shows what goes wrong later in the trip.
  laser.noise.bandwidth_nm = 20.0
  expect simulate(laser, 1.0, 1) == Outcome.invalid(later_reason, 1, :cavity)
}

test "light at an edge is only excused if all of it is under a photon" {
  // The noise has 100 photons or just under one, and only its tails are at the time edges. The tap
  // then leaves too little to go on.
  (energy_pj, verdict) =
    each((1.28e-5, Verdict.invalid(:time_edge, :cavity)), (1.28e-7, Verdict.collapsed))
  laser = Design {
    wavelength_nm: 1550.0,
    window_ps: 64.0,
    samples: 1024,
    noise: Noise { energy_pj, duration_ps: 20.0 },
    parts: [:tap(Tap { fraction: 0.999999 })],
  }

  outcome = simulate(laser, 1.0, 1)
  expect outcome.verdict == verdict and outcome.trips == 1
}
