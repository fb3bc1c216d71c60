import ./lasers { quick_laser }

type Pump = F64 where 0.0 <= it <= 1e6
type Points = Int where 2 <= it <= 20

test "a route has a map's pumps, there and back, and turns once" (
  from: Pump,
  to: Pump,
  points: Points,
) {
  if from == to { return }
  settings = route(from, to, points)
  pumps = settings.map(setting => setting.pump)
  expect pumps == pumps.reversed()

  if from < to {
    expect pumps[..points] == sweep.pumps_between(from, to, points)
  } else {
    expect pumps[points - 1..] == sweep.pumps_between(to, from, points)
  }

  expect settings.size == 2 * points - 1
  for at, setting in settings {
    expect (setting.way == :up) == ((at < points) == (from < to))
  }
}

test "a step starts from noise after a collapsed or invalid one, and is then a run of its own" {
  laser = design.parse(quick_laser)
  steps = follow(laser, route(0.5, 1.25, 4), 2, 0).steps
  expect steps.map(step => (step.start, step.summary.verdict.word())) == [
    (Start.noise, "collapsed"),
    (Start.noise, "invalid"),
    (Start.noise, "stable"),
    (Start.carried, "breathing"),
    (Start.carried, "stable"),
    (Start.carried, "invalid"),
    (Start.noise, "collapsed"),
  ]

  for step in steps {
    pump = step.summary.pump
    alone = Summary.of(run.simulate(laser, pump, 2), laser.grid(), pump, 2)
    expect (step.summary == alone) == (step.start == :noise)
  }
}

test "each step has its own trips, even if the pump hardly moves" {
  laser = design.parse(quick_laser)
  for step in follow(laser, route(1.0, 1.000001, 2), 1, 0).steps {
    expect step.summary.verdict == :stable and step.summary.trips > laser.settling.hold_trips
  }

  for step in follow(laser, route(1.25, 1.250001, 2), 1, 0).steps {
    expect step.summary.trips == 100 and step.summary.verdict.split()?.of == 25
  }
}

// A ramp between pumps of 1 and 5, whose steps are stable where the pattern has an "s".
fn ramp_like(pattern: Str, from: F64, to: F64) -> Ramp {
  laser = design.parse(quick_laser)
  [bad, good] = sweep.map(laser, [0.0, 1.0], 1).map(level => level.runs[0]) else panic("two pumps")
  settings = route(from, to, 5)
  Ramp {
    steps: List.filled_by(9, at => {
      summary = if pattern[at] == 's' { good } else { bad }
      Step {
        way: settings[at].way,
        start: :noise,
        summary: Summary { ..summary, pump: settings[at].pump },
      }
    }),
    limits: [],
  }
}

test "stable stretches are listed lowest first, and the turn counts for both ways" {
  rising = ramp_like("ss.ss.ss.", from: 1.0, to: 5.0)
  expect rising.stable_ranges(:up) == [(1.0, 2.0), (4.0, 5.0)]
  expect rising.stable_ranges(:down) == [(2.0, 3.0), (5.0, 5.0)]

  falling = ramp_like("ss.ss.ss.", from: 5.0, to: 1.0)
  expect falling.stable_ranges(:up) == [(1.0, 1.0), (3.0, 4.0)]
  expect falling.stable_ranges(:down) == [(1.0, 2.0), (4.0, 5.0)]
}

expect midway(0.1, 0.2) == 0.15 and midway(0.2, 0.1) == 0.15
expect midway(1.0, 1.00000000002) == 1.00000000001
expect midway(1.0, 1.00000000001) is none and midway(1.0, 1.0) is none
expect midway(1e308, 1.7e308) == 1.35e308

test "limits come in the order met, and refining narrows them without changing the steps" {
  laser = design.parse(quick_laser)
  settings = route(0.75, 1.25, 3)
  (plain, refined) = (follow(laser, settings, 1, 0), follow(laser, settings, 1, 2))
  steps = plain.steps
  expect plain.limits
    == [Limit { stable: steps[1], next: steps[2] }, Limit { stable: steps[3], next: steps[4] }]
  expect refined.steps == steps and refined.limits.size == 2

  for at, limit in refined.limits {
    expect limit.stable.summary.verdict == :stable and limit.next.summary.verdict != :stable
    expect limit.next.summary.pump - limit.stable.summary.pump
      == if at == 0 { 0.0625 } else { -0.0625 }
  }
}

test "a try is carried from the latest stable member, and has the other's way" {
  laser = design.parse(quick_laser)
  start = visit(laser, Setting { pump: 1.5, way: :down }, 2, none)
  at_turn = visit(laser, Setting { pump: 1.0, way: :down }, 2, start.light)
  lost = visit(laser, Setting { pump: 1.25, way: :up }, 2, at_turn.light)
  kept = visit(laser, Setting { pump: 1.125, way: :up }, 2, at_turn.light)
  closer = visit(laser, Setting { pump: 1.1875, way: :up }, 2, kept.light)
  expect follow(laser, route(1.5, 1.0, 2), 2, 3).limits
    == [Limit { stable: closer.step, next: lost.step }]
}

test "a pair that can't be narrowed gets no tries" {
  laser = design.parse(quick_laser)
  stable = visit(laser, Setting { pump: 1.0, way: :up }, 1, none)
  next = Step {
    ..stable.step,
    summary: Summary {
      pump: 1.00000000001,
      seed: 1,
      verdict: :unsettled(none),
      trips: 100,
      figures: none,
    },
  }

  expect narrow(laser, stable, next, 1, 40) == Limit { stable: stable.step, next }
}
