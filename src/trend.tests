import math { tau }

type WholePeriod = Int where 2 <= it <= 16
type PeriodInHundredths = Int where 204 <= it <= 4000
type Trip = Int where 0 <= it <= 700
type Fade = Int where 1 <= it <= 20
type Spacing = Int where 2 <= it <= 30
type Spacings = List<Spacing> where 1 <= it.size <= 4  // These fit in a quarter of 800 trips.

fn with_energy(energy_pj: fn(F64) -> F64) -> List<Reading> {
  List.filled_by(800, trip => Reading { energy_pj: energy_pj(F64(trip)), peak_w: 5.0, pulses: 1 })
}

fn breathes(energy_pj: fn(F64) -> F64) -> Bool {
  breathing(with_energy(energy_pj), Settling {}) is not none
}

test "a lasting oscillation is breathing, with its period and swing" {
  period = each(2.0, 7.5, 40.0)
  history = with_energy(trip => 9.0 + (tau * trip / period).cos())
  found = breathing(history, Settling {}) else panic("it breathes")
  expect found.period_trips.is_near(period, 0.05)
  expect found.energy_swing.is_near(0.2, 0.005) and found.peak_swing == 0.0
}

test "a pulse can breathe at constant energy" {
  history =
    List.filled_by(80, trip => Reading { energy_pj: 1.0, peak_w: F64(3 + trip % 2), pulses: 1 })
  expect breathing(history, Settling {})
    == Breathing { period_trips: 2.0, energy_swing: 0.0, peak_swing: 0.25 }
}

test "ringing down, drifting, one jolt and tiny jitter aren't breathing" {
  expect not breathes(trip => 9.0 + trip.cos() * (-trip / 1000.0).exp())
  expect not breathes(trip => 9.0 + trip)
  expect not breathes(trip => if trip == 700.0 { 20.0 } else { 9.0 })
  expect not breathes(trip => 9.0 + 1e-5 * trip.cos())
}

test "energy and peak power are each judged by their own tolerance" {
  of_energy = with_energy(trip => 1.0 + 0.01 * trip.cos())
  of_peak =
    of_energy.map(reading => Reading { energy_pj: 1.0, peak_w: reading.energy_pj, pulses: 1 })
  (loose_energy, loose_shape) =
    (Settling { energy_tolerance: 0.1 }, Settling { shape_tolerance: 0.1 })
  expect breathing(of_energy, loose_energy) is none
    and breathing(of_energy, loose_shape) is not none
  expect breathing(of_peak, loose_shape) is none and breathing(of_peak, loose_energy) is not none
}

test "pulses are counted over the last quarter" {
  var history = List.filled(40, Reading { energy_pj: 1.0, peak_w: 1.0, pulses: 2 })
  history[29].pulses = 3
  expect split(history) == Split { trips: 10, of: 10, most: 2 }
  expect last_quarter_pulses(history).min() == 2
  history[30].pulses = 3
  expect split(history) == Split { trips: 10, of: 10, most: 3 }
  expect last_quarter_pulses(history).min() == 2
  history[39].pulses = 1
  expect split(history) == Split { trips: 9, of: 10, most: 3 }
  expect last_quarter_pulses(history).min() == 1
}

test "a very short run shows no trend" {
  history = List.filled(each(0..4), Reading { energy_pj: 1.0, peak_w: 1.0, pulses: 2 })
  expect split(history) is none and breathing(history, Settling {}) is none
}

test "a pulse that lurched twice as it split, and has been quiet since, isn't breathing" {
  expect not breathes(trip => if trip == 650.0 or trip == 655.0 { 14.0 } else { 9.0 })
}

test "an oscillation is breathing if it goes on, and not if it has died down" (
  period: WholePeriod,
  start: Trip,
  stop: Trip,
  fade_trips: Fade,
) {
  (rest, is_in_peak) = (each(-1.0, 0.0, 1.0), each(false, true))
  for does_stop in [false, true] {
    history = List.filled_by(800, trip => {
      wave = if trip < start { 0.0 } else { (tau * F64(trip) / F64(period)).cos() }
      left = if does_stop and trip > stop {
        (F64(stop - trip) / F64(fade_trips)).exp()
      } else {
        1.0
      }

      value = 9.0 + left * wave + (1.0 - left) * rest
      (energy_pj, peak_w) = if is_in_peak { (9.0, value) } else { (value, 9.0) }
      Reading { energy_pj, peak_w, pulses: 1 }
    })

    expect (breathing(history, Settling {}) is none) == does_stop
  }
}

test "a breathing run ends within twice the longest spacing of its rises, and not a trip later" (
  spacings: Spacings,
) {
  is_in_peak = each(false, true)
  limit = 2 * (spacings.max() else panic("there are spacings"))

  // `trips_left` includes the trip of the last rise.
  for trips_left in [1, limit, limit + 1] {
    var history = with_energy(_ => 9.0)
    for earlier in 0..=spacings.size {
      edit rise = history[history.size - trips_left - spacings[..earlier].sum()]
      if is_in_peak { rise.peak_w = 14.0 } else { rise.energy_pj = 14.0 }
    }

    expect (breathing(history, Settling {}) is not none) == (trips_left <= limit)
  }
}

test "an oscillation that's a little slower than every other trip has its own period" {
  found = breathing(with_energy(trip => 9.0 + (tau * trip / 2.2).cos()), Settling {})
  expect found is some(fast) and fast.period_trips.is_near(2.2, 0.02)
}

test "a wave's period is found to 2%, whatever its phase" (period: PeriodInHundredths, phase: u8) {
  period_trips = F64(period) / 100.0
  history = with_energy(trip => 9.0 + (tau * (trip / period_trips + F64(phase) / 256.0)).cos())
  found = breathing(history, Settling {}) else panic("it breathes")
  expect found.period_trips.is_near(period_trips, 0.02 * period_trips)
}

test "a ripple on every other trip doesn't shorten a slow oscillation's period" {
  period = each(10.0, 40.0)
  history = with_energy(trip => 9.0 + (tau * trip / period).cos() + 0.3 * (tau * trip / 2.0).cos())
  expect breathing(history, Settling {}) is some(slow) and slow.period_trips == period
}

test "a pair that keeps moving is still a pair" {
  history =
    List.filled_by(40, trip => Reading { energy_pj: F64(5 + trip % 2), peak_w: 1.0, pulses: 2 })
  expect judge(history, Settling {}) == :multiple(2, 2, has_held: false)
}

test "a pair that overlaps on one trip is still a pair" {
  var history =
    List.filled_by(40, trip => Reading { energy_pj: F64(5 + trip % 2), peak_w: 1.0, pulses: 2 })
  history[35].pulses = 1
  expect judge(history, Settling {}) == :multiple(1, 2, has_held: false)
}

// The verdict on a run of 35 trips, whose last quarter is these eight counts of pulses. Before
// that, it had nine.
fn judge_ending(counts: [Int; 8], oscillates: Bool) -> Verdict {
  history = List.filled_by(35, trip => Reading {
    energy_pj: if oscillates { F64(5 + trip % 2) } else { F64(1 + trip) },
    peak_w: 1.0,
    pulses: if trip < 27 { 9 } else { counts[trip - 27] },
  })

  judge(history, Settling {})
}

test "light must be split on more than three quarters of the trips to be several pulses" {
  expect judge_ending([1, 2, 2, 3, 2, 2, 2, 2], each(false, true)) == :multiple(1, 3, false)
  expect judge_ending([1, 1, 2, 3, 2, 2, 2, 2], oscillates: true) is :breathing(_, _)
  expect judge_ending([1, 1, 2, 3, 2, 2, 2, 2], oscillates: false) is :unsettled(_)
}

test "split light that ends as one pulse may be settling, unless it oscillates" {
  expect judge_ending([2, 2, 2, 2, 2, 2, 2, 1], oscillates: false) is :unsettled(_)
  expect judge_ending([2, 2, 2, 2, 2, 2, 2, 1], oscillates: true) == :multiple(1, 2, false)
  expect judge_ending([2, 2, 2, 2, 2, 2, 1, 2], oscillates: false) == :multiple(1, 2, false)
}
