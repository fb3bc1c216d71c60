// A laser's chain of parts, and one trip around it.
import json { Json }
import ./fiber { Amplifier, Fiber, StepLimits }
import ./grid { Grid }
import ./light { EdgeRule, Field, obeys_edge_rule }
import ./optics { Absorber, Filter, Tap }

pub type Part = fiber(Fiber) | amplifier(Amplifier) | filter(Filter) | absorber(Absorber) | tap(Tap)

pub Part is Json { tag = :member("type") }

pub type Parts = List<Part>
  where it.count(part => part is :tap(_)) == 1, "must have exactly one tap"

pub data Cavity { parts: Parts, grid: Grid, steps: StepLimits, pump: F64 }

// The light that's still in the cavity, and what has left by the tap.
pub data Trip { circulating: Field, output: Field }

pub fn Cavity.round_trip(self, take start: Field, rule: EdgeRule = :strict) -> Trip {
  // Each part is visited in its listed turn, and a trip that ends has visited them all.
  claim before Cavity.visit(_, part) {
    Cavity.visit.calls.size < @parts.size and identical(part, @parts[Cavity.visit.calls.size])
  }

  claim if succeeds { Cavity.visit.calls.size == @parts.size }

  // Each part gets the light that left the one before it, and the last one's goes around again.
  claim before Cavity.visit(_, _, entering) {
    (Cavity.visit never called and identical(entering, old start))
      or (last Cavity.visit returned leaving and identical(leaving, entering))
  }

  claim if succeeds {
    last Cavity.visit returned leaving and identical(leaving, result.circulating)
  }

  // The output is the tap's share of the light that reached the tap.
  claim if succeeds {
    any Cavity.visit(_, part, entering) returned _ {
      part is :tap(tap) and identical(result.output, tap.output(entering))
    }
  }

  claim before Cavity.visit(cavity, _, _, used) { identical(cavity, self) and used == rule }
  claim if light.check_edges failed _ { fails }

  var field = start, output: Field? = none
  for part in @parts {
    if part is :tap(tap) { output = tap.output(field) }
    field = @visit(part, field, rule)
  }

  Trip { circulating: field, output: output else panic("a cavity has a tap") }
}

fn Cavity.visit(self, part: Part, take field: Field, rule: EdgeRule) -> Field {
  // The part itself acts on the light, once, with this cavity's grid, steps and pump.
  claim if succeeds {
    identical(result, match part {
      :fiber(fiber) => fiber.transmit(old field, @grid, @steps, rule)
      :amplifier(amplifier) => amplifier.transmit(old field, @grid, @steps, @pump, rule)
      :filter(filter) => filter.transmit(old field, @grid, rule)
      :absorber(absorber) => absorber.transmit(old field, @grid)
      :tap(tap) => tap.transmit(old field)
    })
  }

  // Light only leaves a part if it obeys the rule at the edges of both windows.
  claim if succeeds {
    obeys_edge_rule(result.samples, @grid, rule)
      and obeys_edge_rule(result.into_spectrum(@grid, rule).samples, @grid, rule)
  }

  leaving = match part {
    :fiber(fiber) => fiber.transmit(field, @grid, @steps, rule)
    :amplifier(amplifier) => amplifier.transmit(field, @grid, @steps, @pump, rule)
    :filter(filter) => filter.transmit(field, @grid, rule)
    :absorber(absorber) => absorber.transmit(field, @grid)
    :tap(tap) => tap.transmit(field)
  }

  // An absorber makes new colors too, so both windows are checked after every kind of part.
  leaving.check_both_windows(@grid, rule)
  leaving
}
