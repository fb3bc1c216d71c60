// Follows the light as the pump is turned from one strength to another and back.
import json { Json }
import ./design { Design }
import ./light { Field }
import ./run
import ./summary { Summary }
import ./sweep { Level }

pub type Way = up | down
pub type Start = noise | carried

pub Way is Json
pub Start is Json

pub data Step { way: Way, start: Start, summary: Summary }

fn Step.is_stable(self) -> Bool { @summary.figures is not none }

// The pulse was lost somewhere between these two pumps.
pub data Limit { stable: Step, next: Step }

// The middle step is the turn, and has the way of those before it.
pub data Ramp { steps: List<Step>, limits: List<Limit> }

// Where the pump is set for a step, and which way it was turned to get there.
pub data Setting { pump: F64, way: Way }

// A map's pumps between the two ends, there and back, with `to` just once.
pub fn route(from: F64, to: F64, points: Size) -> List<Setting> {
  require points >= 2

  // They're worked out from the lower end, as a map's are, or they might round differently.
  rising = sweep.pumps_between(min(from, to), max(from, to), points)
  pumps = if from < to { rising } else { rising.reversed() }
  (outward, back) = if from < to { (Way.up, Way.down) } else { (Way.down, Way.up) }
  List.filled_by(2 * points - 1, at => {
    if at < points {
      Setting { pump: pumps[at], way: outward }
    } else {
      Setting { pump: pumps[2 * points - 2 - at], way: back }
    }
  })
}

// Each limit is narrowed as soon as it's met, so that only the latest step's light has to be kept.
pub fn follow(design: Design, settings: [Setting], seed: Int, tries: Size) -> Ramp {
  var steps = List<Step>(), limits = List<Limit>(), carried: Field? = none
  for setting in settings {
    Visit { step, light } = visit(design, setting, seed, carried)
    if steps.last() is some(previous) and previous.is_stable() and not step.is_stable() {
      limits.push(narrow(design, Visit { step: previous, light: carried }, step, seed, tries))
    }

    steps.push(step)
    carried = light
  }

  Ramp { steps, limits }
}

// A step, and the light that it leaves for another to carry on with.
data Visit { step: Step, light: Field? }

fn visit(design: Design, setting: Setting, seed: Int, carried: Field?) -> Visit {
  run.Ending { outcome, next } = run.simulate_from(design, setting.pump, seed, carried)
  step = Step {
    way: setting.way,
    start: if carried is none { :noise } else { :carried },
    summary: Summary.of(outcome, design.grid(), setting.pump, seed),
  }

  Visit { step, light: next }
}

fn narrow(design: Design, take stable: Visit, take next: Step, seed: Int, tries: Size) -> Limit {
  for _ in 0..tries {
    pump = midway(stable.step.summary.pump, next.summary.pump) else break
    tried = visit(design, Setting { pump, way: next.way }, seed, stable.light)
    if tried.step.is_stable() { stable = tried } else { next = tried.step }
  }

  Limit { stable: stable.step, next }
}

// The middle pump of a map between these two, unless it rounds to one of them.
fn midway(one: F64, other: F64) -> F64? {
  (low, high) = (min(one, other), max(one, other))
  pump = sweep.pumps_between(low, high, 3)[1]
  if low < pump < high { pump } else { none }
}

// Each unbroken stretch of stable steps on one way, lowest first. The turn counts for both ways.
pub fn Ramp.stable_ranges(self, way: Way) -> List<(F64, F64)> {
  turn = @steps.size / 2
  leg = if @steps[turn].way == way { @steps[..turn + 1] } else { @steps[turn..] }
  var levels = leg.map(step => Level { pump: step.summary.pump, runs: [step.summary] })
  if way == :down { levels.reverse() }
  sweep.stable_ranges(levels)
}
