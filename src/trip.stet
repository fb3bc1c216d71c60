// One trip of a run: what it puts out, what it leaves for the next, and whether the light died on
// it.
import ./cavity { Cavity }
import ./complex { Complex }
import ./grid { Grid }
import ./hold { Settling }
import ./light { EdgeRule, Field, Invalid, is_faint, is_under_one_photon, obeys_edge_rule }
import ./snapshot { Snapshot }

// The light that starts the next trip, and what this one showed.
pub data Progress { next: Field, output: Snapshot, has_died: Bool }

// What's left of dying light may be only rounding errors, which fill both windows. So a trip that
// fails is tried again with faint light excused at the edges, and that counts only if the light
// dies on it. Otherwise the first try's reason stands, whatever went wrong in the second.
pub fn trip_with_retry(
  cavity: Cavity,
  field: Field,
  settling: Settling,
  is_first: Bool,
) -> Progress {
  // Both tries are the same trip, and only the second excuses anything.
  claim before try_trip(used, start, used_settling, checks_start, rule) {
    identical(used, cavity)
      and identical(start, field)
      and identical(used_settling, settling)
      and checks_start == is_first
      and (rule is :excuses_faint_light) == (try_trip failed _)
  }

  claim if succeeds { last try_trip returned trip and identical(trip, result) }
  claim if succeeds and (try_trip failed _ or light.check_edges failed _) { result.has_died }

  // It only fails if the light wasn't seen to die.
  claim if fails {
    try_trip failed _ and every try_trip returned trip { not trip.has_died }
  }

  try_trip(cavity, field, settling, is_first, :strict) catch reason {
    trip = try_trip(cavity, field, settling, is_first, :excuses_faint_light) catch _ { fail reason }
    if not trip.has_died { fail reason }
    trip
  }
}

// Checks the starting light if this is a run's first trip, and sends it around the cavity once.
// Then it measures the output, lets the time window follow the light, and decides whether that has
// died.
fn try_trip(
  cavity: Cavity,
  field: Field,
  settling: Settling,
  is_first: Bool,
  rule: EdgeRule,
) -> Progress {
  claim if succeeds { Cavity.round_trip.calls.size == 1 }
  claim before Cavity.round_trip(used, start, used_rule) {
    identical(used, cavity) and identical(start, field) and used_rule == rule
  }

  // What stayed in the cavity goes on, and what left by the tap is measured.
  claim if succeeds {
    last Cavity.round_trip returned trip
      and identical(result.next, trip.circulating.centered(cavity.grid, rule))
      and identical(
        result.output,
        Snapshot.of(trip.output, cavity.grid, settling.faintest_pulse, rule),
      )
  }

  claim if succeeds and result.has_died {
    is_under_one_photon(result.next.samples, cavity.grid)
      and not has_growing_color(
        field.into_spectrum(cavity.grid, rule).samples,
        result.next.into_spectrum(cavity.grid, rule).samples,
      )
  }

  claim if light.check_edges failed _ { fails }
  claim before light.check_edges(_, _, used, used_rule) {
    identical(used, cavity.grid) and used_rule == rule
  }

  claim if succeeds and is_first {
    obeys_edge_rule(field.samples, cavity.grid, rule)
      and obeys_edge_rule(field.into_spectrum(cavity.grid, rule).samples, cavity.grid, rule)
  }

  // The starting light gets no grace, though the cavity's first part might dim its edges.
  if is_first { field.check_both_windows(cavity.grid, rule) }

  trip = cavity.round_trip(field, rule)
  output = Snapshot.of(trip.output, cavity.grid, settling.faintest_pulse, rule)
  next = trip.circulating.centered(cavity.grid, rule)

  has_died = is_dying_out(field, next, cavity.grid, rule)

  // A dark output is only believed of a cavity whose light has died.
  if output.has_underflowed() and not has_died { fail Invalid.overflow }

  Progress { next, output, has_died }
}

// Some color has more power than it had, and too much to be a rounding error.
spec fn has_growing_color(earlier: [Complex], later: [Complex]) -> Bool {
  any at in 0..min(earlier.size, later.size) {
    later[at].power() > earlier[at].power()
      and later[at].power() > F64.epsilon() * light.total_power(later)
  }
}

// Less than one photon is left, and none of its colors is growing. The total may fall while some
// grow, as when a filter trims the noise. In light this faint the colors don't affect each other,
// so one that lost on this trip will lose on every trip.
fn is_dying_out(before: Field, after: Field, grid: Grid, rule: EdgeRule) -> Bool {
  claim if succeeds and result {
    is_under_one_photon(after.samples, grid)
      and not has_growing_color(
        before.into_spectrum(grid, rule).samples,
        after.into_spectrum(grid, rule).samples,
      )
  }

  if not is_faint(light.total_power(after.samples), grid) { return false }

  (earlier, later) =
    ((copy before).into_spectrum(grid, rule), (copy after).into_spectrum(grid, rule))

  // Far below this, a color holds only rounding errors, which rise and fall at random.
  negligible = F64.epsilon() * light.total_power(later.samples)
  for at, color in later.samples {
    if color.power() > max(earlier.samples[at].power(), negligible) { return false }
  }

  true
}
