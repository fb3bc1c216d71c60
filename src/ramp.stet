// Follows the light as the pump is turned from one strength to another and back.
import json { Json }
import ./design { Design }
import ./light { Field }
import ./run
import ./summary { Summary }
import ./sweep { Mark }

pub type Way = up | down
pub type Start = noise | carried

pub Way is Json
pub Start is Json

pub data Step { way: Way, start: Start, summary: Summary }

fn Step.is_stable(self) -> Bool { @summary.verdict is :stable }

// The pulse was lost somewhere between these two pumps.
pub data Limit { stable: Step, next: Step }

// The middle step is the turn, and has the way of those before it.
pub data Ramp { steps: List<Step>, limits: List<Limit> }

// Where the pump is set for a step, and which way it was turned to get there.
pub data Setting { pump: F64, way: Way }

// A map's pumps between the two ends, there and back, with `to` just once.
pub fn route(from: F64, to: F64, points: Size) -> List<Setting> {
  require points >= 2

  // The way back retraces the way out, and the turn has the outward way.
  claim result.size == 2 * points - 1
  claim every at, setting in result {
    identical(setting.pump, result[result.size - 1 - at].pump)
      and (setting.way == :up) == ((at < points) == (from < to))
  }

  // The way out has a map's pumps.
  claim every at, pump in sweep.pumps_between(min(from, to), max(from, to), points) {
    identical(result[if from < to { at } else { points - 1 - at }].pump, pump)
  }

  // They're worked out from the lower end, as a map's are, or they might round differently.
  rising = sweep.pumps_between(min(from, to), max(from, to), points)
  pumps = if from < to { rising } else { rising.reversed() }
  (outward, back) = if from < to { (Way.up, Way.down) } else { (Way.down, Way.up) }
  List.filled_by(2 * points - 1, at => {
    if at < points {
      Setting { pump: pumps[at], way: outward }
    } else {
      Setting { pump: pumps[2 * points - 2 - at], way: back }
    }
  })
}

// What the steps up to `at` lead to, with no tries among them.
spec fn visit_at(design: Design, settings: [Setting], seed: Int, at: Int) -> Visit {
  require 0 <= at < settings.size

  visit(
    design,
    settings[at],
    seed,
    if at == 0 { none } else { visit_at(design, settings, seed, at - 1).light },
  )
}

// One result is stable and the other isn't, and their pumps are within those of `first` and
// `second`.
spec fn Limit.is_within(self, first: Step, second: Step) -> Bool {
  @stable.summary.verdict is :stable
    and @next.summary.verdict is not :stable
    and is_between(@stable.summary.pump, first.summary.pump, second.summary.pump)
    and is_between(@next.summary.pump, first.summary.pump, second.summary.pump)
}

spec fn is_between(pump: F64, one: F64, other: F64) -> Bool {
  identical(pump, one) or identical(pump, other) or one < pump < other or other < pump < one
}

// The position of each stable step whose next step isn't stable.
spec fn limit_positions(steps: [Step]) -> [Int] {
  claim every at in result { 0 <= at < steps.size - 1 }

  at = steps.size - 2
  if at < 0 { return [] }
  earlier = limit_positions(steps[..at + 1])
  if steps[at].summary.verdict is :stable and steps[at + 1].summary.verdict is not :stable {
    earlier + [at]
  } else {
    earlier
  }
}

// Each limit is narrowed as soon as it's met, so that only the latest step's light has to be kept.
pub fn follow(design: Design, settings: [Setting], seed: Int, tries: Size) -> Ramp {
  // Each step carries on from the one before, so refining never changes them.
  claim result.steps.size == settings.size
  claim every at, step in result.steps {
    identical(step, visit_at(design, settings, seed, at).step)
  }

  // Light is carried exactly when there's a step before, which neither collapsed nor was invalid.
  claim every at, step in result.steps {
    (step.start == :noise)
      == (at == 0 or result.steps[at - 1].summary.verdict is :collapsed | :invalid(_, _))
  }

  // Every limit is reported, in the order met, and stays within its first pair.
  claim result.limits.size == limit_positions(result.steps).size
  claim every number, at in limit_positions(result.steps) {
    result.limits[number].is_within(result.steps[at], result.steps[at + 1])
  }

  // Narrowing starts from a step and that step's own light.
  claim before narrow(_, stable) {
    any visit returned earlier { identical(earlier, stable) }
  }

  var steps = List<Step>(), limits = List<Limit>(), carried: Field? = none
  for at, setting in settings {
    invariant steps.size == at
    invariant at == 0 or any visit returned earlier {
      identical(earlier.step, steps[at - 1]) and identical(earlier.light, carried)
    }

    invariant every done, step in steps {
      identical(step, visit_at(design, settings, seed, done).step)
    }

    invariant identical(
      carried,
      if at == 0 { none } else { visit_at(design, settings, seed, at - 1).light },
    )
    invariant (carried is none)
      == (at == 0 or steps[at - 1].summary.verdict is :collapsed | :invalid(_, _))
    invariant every done, step in steps {
      (step.start == :noise)
        == (done == 0 or steps[done - 1].summary.verdict is :collapsed | :invalid(_, _))
    }

    invariant limits.size == limit_positions(steps).size
    invariant every number, first in limit_positions(steps) {
      limits[number].is_within(steps[first], steps[first + 1])
    }

    Visit { step, light } = visit(design, setting, seed, carried)
    if steps.last() is some(previous) and previous.is_stable() and not step.is_stable() {
      limits.push(narrow(design, Visit { step: previous, light: carried }, step, seed, tries))
    }

    steps.push(step)
    carried = light
  }

  Ramp { steps, limits }
}

// A step, and the light that it leaves for another to carry on with.
data Visit { step: Step, light: Field? }

fn visit(design: Design, setting: Setting, seed: Int, carried: Field?) -> Visit {
  // A step is one run of its own, and its row says truly how that started.
  spec ending = run.simulate_from(design, setting.pump, seed, carried)
  claim identical(
    result.step.summary,
    Summary.of(ending.outcome, design.grid(), setting.pump, seed),
  )
  claim identical(result.light, ending.next)
  claim result.step.way == setting.way and (result.step.start == :noise) == (carried is none)

  // One that starts from noise is just what `run` gives.
  claim if result.step.start == :noise {
    identical(
      result.step.summary,
      Summary.of(run.simulate(design, setting.pump, seed), design.grid(), setting.pump, seed),
    )
  }

  claim (result.light is none) == (result.step.summary.verdict is :collapsed | :invalid(_, _))

  run.Ending { outcome, next } = run.simulate_from(design, setting.pump, seed, carried)
  step = Step {
    way: setting.way,
    start: if carried is none { :noise } else { :carried },
    summary: Summary.of(outcome, design.grid(), setting.pump, seed),
  }

  Visit { step, light: next }
}

fn narrow(design: Design, take stable: Visit, take next: Step, seed: Int, tries: Size) -> Limit {
  proved require stable.step.summary.verdict is :stable and next.summary.verdict is not :stable
  proved require stable.light is not none

  claim result.is_within(old stable.step, old next)
  claim visit.calls.size <= tries

  // A try has the way of the member that isn't stable, and is always carried.
  claim before visit(_, setting, _, carried) {
    setting.way == (old next).way and carried is not none
  }

  // Its light is that of a stable result.
  claim before visit(_, _, _, carried) {
    identical(carried, (old stable).light) or any visit returned earlier {
      earlier.step.summary.verdict is :stable and identical(earlier.light, carried)
    }
  }

  for _ in 0..tries {
    pump = midway(stable.step.summary.pump, next.summary.pump) else break
    tried = visit(design, Setting { pump, way: next.way }, seed, stable.light)
    if tried.step.is_stable() { stable = tried } else { next = tried.step }
  }

  Limit { stable: stable.step, next }
}

// The middle pump of a map between these two, unless it rounds to one of them.
fn midway(one: F64, other: F64) -> F64? {
  (low, high) = (min(one, other), max(one, other))
  pump = sweep.pumps_between(low, high, 3)[1]
  if low < pump < high { pump } else { none }
}

// Each unbroken stretch of stable steps on one way, lowest first. The turn counts for both ways.
pub fn Ramp.stable_ranges(self, way: Way) -> List<(F64, F64)> {
  turn = @steps.size / 2
  leg = if @steps[turn].way == way { @steps[..turn + 1] } else { @steps[turn..] }
  var marks = leg.map(step => Mark { pump: step.summary.pump, is_stable: step.is_stable() })
  if way == :down { marks.reverse() }
  sweep.stable_stretches(marks)
}
