import ./lasers { quick_laser }

type Pump = F64 where 0.0 <= it <= 1e6
type Points = Int where 2 <= it <= 20

test "a route has a map's pumps, there and back, and turns once" (
  from: Pump,
  to: Pump,
  points: Points,
) {
  if from == to { return }
  settings = route(from, to, points)
  pumps = settings.map(setting => setting.pump)
  expect pumps == pumps.reversed()

  if from < to {
    expect pumps[..points] == sweep.pumps_between(from, to, points)
  } else {
    expect pumps[points - 1..] == sweep.pumps_between(to, from, points)
  }

  expect settings.size == 2 * points - 1
  for at, setting in settings {
    expect (setting.way == :up) == ((at < points) == (from < to))
  }
}

test "a step starts from noise after a collapsed or invalid one, and is then a run of its own" {
  laser = design.parse(quick_laser)
  steps = follow(laser, route(0.5, 1.25, 4), 2).steps
  expect steps.map(step => (step.start, step.summary.verdict[..])) == [
    (Start.noise, "collapsed"),
    (Start.noise, "invalid"),
    (Start.noise, "stable"),
    (Start.carried, "breathing"),
    (Start.carried, "stable"),
    (Start.carried, "invalid"),
    (Start.noise, "collapsed"),
  ]

  for step in steps {
    pump = step.summary.pump
    alone = Summary.of(run.simulate(laser, pump, 2), laser.grid(), pump, 2)
    expect (step.summary == alone) == (step.start == :noise)
  }
}

test "each step has its own trips, even if the pump hardly moves" {
  laser = design.parse(quick_laser)
  for step in follow(laser, route(1.0, 1.000001, 2), 1).steps {
    expect step.summary.verdict == "stable" and step.summary.trips > laser.settling.hold_trips
  }

  for step in follow(laser, route(1.25, 1.250001, 2), 1).steps {
    expect step.summary.trips == 100 and step.summary.split?.of == 25
  }
}

// A ramp between pumps of 1 and 5, whose steps are stable where the pattern has an "s".
fn ramp_like(pattern: Str, from: F64, to: F64) -> Ramp {
  laser = design.parse(quick_laser)
  [bad, good] = sweep.map(laser, [0.0, 1.0], 1).map(level => level.runs[0]) else panic("two pumps")
  settings = route(from, to, 5)
  Ramp {
    steps: List.filled_by(9, at => {
      summary = if pattern[at] == 's' { good } else { bad }
      Step {
        way: settings[at].way,
        start: :noise,
        summary: Summary { ..summary, pump: settings[at].pump },
      }
    }),
  }
}

test "stable stretches are listed lowest first, and the turn counts for both ways" {
  rising = ramp_like("ss.ss.ss.", from: 1.0, to: 5.0)
  expect rising.stable_ranges(:up) == [(1.0, 2.0), (4.0, 5.0)]
  expect rising.stable_ranges(:down) == [(2.0, 3.0), (5.0, 5.0)]

  falling = ramp_like("ss.ss.ss.", from: 5.0, to: 1.0)
  expect falling.stable_ranges(:up) == [(1.0, 1.0), (3.0, 4.0)]
  expect falling.stable_ranges(:down) == [(1.0, 2.0), (4.0, 5.0)]
}
