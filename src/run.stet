// Sends light around a cavity until it settles, dies away, reaches an edge or runs out of trips.
import ./design { Design }
import ./grid { Grid }
import ./hold { Hold, has_held_since }
import ./light { Field, is_under_one_photon }
import ./noise { Noise }
import ./outcome { Finding, Outcome }
import ./profile
import ./pulse_count
import ./trend { Reading, is_mostly_split, is_split_of }
import ./trip { Progress, trip_with_retry }
import ./verdict { Verdict }

// A run from the seed's noise.
pub fn simulate(design: Design, pump: F64, seed: Int) -> Outcome uses nothing {
  claim identical(result, simulate_from(design, pump, seed, none).outcome)

  simulate_from(design, pump, seed, none).outcome
}

// `next` is the light that the run would have sent on its next trip, if it has any to carry on
// with.
pub data Ending { outcome: Outcome, next: Field? }

// A run from the carried light, stirred, or from the seed's noise if there's none. It uses no clock
// and no outside randomness, so the same arguments always give the same ending.
pub fn simulate_from(design: Design, pump: F64, seed: Int, carried: Field?) -> Ending uses nothing {
  spec verdict = result.outcome.verdict

  // Which light goes where. Every trip is made in the designer's cavity, at this pump, and measured
  // by their settings. The first starts from this seed's noise or the stirred light, and each other
  // from where the last one ended.
  claim before trip_with_retry(used, _, settling) {
    identical(used, design.cavity(pump)) and identical(settling, design.settling)
  }

  claim before trip_with_retry(_, start) {
    (trip_with_retry never called and identical(start, match carried {
      some(field) => design.noise.stir(field, design.grid(), seed)
      none => design.noise.burst(design.grid(), seed)
    })) or (last trip_with_retry returned trip and identical(trip.next, start))
  }

  // Every run but a collapsed or invalid one leaves light, which is where its last trip ended.
  claim (result.next is none) == (verdict is :collapsed | :invalid(_, _))
  claim if result.next is some(field) {
    last trip_with_retry returned trip and identical(trip.next, field)
  }

  // What's judged. Each trip's output is judged exactly once, so none is skipped or counted twice,
  // and the history has each trip's own count of pulses.
  claim before Hold.observe(_, output) {
    trip_with_retry.calls.size == Hold.observe.calls.size + 1
      and last trip_with_retry returned trip
      and identical(trip.output, output)
  }

  claim if result.outcome.finding is some(finding) {
    result.outcome.trips == trip_with_retry.calls.size
      and finding.history.size == trip_with_retry.calls.size
      and last Hold.observe(judge, _) returned _
      and judge.seen.size == trip_with_retry.calls.size
      and every at, reading in finding.history { reading.pulses == judge.seen[at].pulses }
  }

  // When a run ends. It has no trip after its output has held, after its limit, or after one that
  // had to be tried again.
  claim before trip_with_retry(_) {
    not (Hold.observe returned true)
      and trip_with_retry.calls.size < design.settling.max_trips
      and not (trip.try_trip failed _)
  }

  // A stable pulse. It's alone, is the last trip's output, and has held for the required trips.
  claim if verdict is :stable and result.outcome.finding is some(finding) {
    finding.output.pulses == 1
      and any Hold.observe(judge, output) returned true {
        identical(output, finding.output)
          and judge.seen.size == trip_with_retry.calls.size
          and has_held_since(judge.seen, judge.seen.size - 1 - judge.held_trips, design.settling)
      }
  }

  // Two pulses are never passed off as one.
  claim if verdict is :stable and result.outcome.finding is some(finding) {
    not pulse_count.has_two_pulses(finding.output.powers_w, design.settling.faintest_pulse)
  }

  // One pulse that has held is called stable, unless it has died away.
  claim if result.outcome.finding is some(finding)
      and Hold.observe returned true
      and finding.output.pulses == 1 {
    verdict is :stable | :collapsed
  }

  // Light that neither holds nor dies. It gets every trip that it's allowed, and is judged by its
  // history. `trend.judge` never calls it steady.
  claim if verdict is not :collapsed and result.outcome.finding is some(finding) {
    Hold.observe returned true
      or (trip_with_retry.calls.size == design.settling.max_trips
        and identical(verdict, trend.judge(finding.history, design.settling)))
  }

  // Light that has broken up is never called breathing, and no split in the last quarter is hidden.
  claim if verdict is :breathing(_, _) and result.outcome.finding is some(finding) {
    not is_mostly_split(finding.history)
  }

  claim if verdict is :breathing(_, split) | :unsettled(split)
      and result.outcome.finding is some(finding) {
    is_split_of(split, finding.history)
  }

  // Light that dies. Less than a photon of it is left, and `try_trip` claims that none of its
  // colors was growing.
  claim if verdict is :collapsed {
    last trip.try_trip returned trip
      and trip.has_died
      and is_under_one_photon(trip.next.samples, design.grid())
  }

  // The edges. They're watched from the starting light on, and faint light is only excused there
  // once a try has failed, which a failed check always makes it do.
  claim before trip_with_retry(_, _, _, is_first) { is_first == (trip_with_retry never called) }
  claim before light.check_edges(_, _, used, rule) {
    identical(used, design.grid()) and (rule is :excuses_faint_light) == (trip.try_trip failed _)
  }

  // The run is then invalid, unless the second try passed every check and the light died on it.
  claim if trip.try_trip failed _ or light.check_edges failed _ {
    verdict is :invalid(_, _) or (verdict is :collapsed and last trip.try_trip returned _)
  }

  // Only a failed trip makes it invalid, and the compressor is never blamed for that.
  claim (verdict is :invalid(_, _)) == (trip_with_retry failed _)
  claim verdict is not :invalid(_, :compressor)

  // No light gets from one window to the other unchecked.
  claim never uses light.Field.into_spectrum_unchecked except [light.Field.into_spectrum]
  claim never uses light.Spectrum.into_field_unchecked except [
    light.Spectrum.into_field,
    Noise.burst,
  ]

  cavity = design.cavity(pump)
  var field = starting_light(design.noise, cavity.grid, seed, carried)
  var hold = Hold.new(design.settling), history = List<Reading>()
  loop {
    invariant hold.seen.size == trip_with_retry.calls.size
      and identical(hold.settling, design.settling)
    invariant history.size == trip_with_retry.calls.size
      and history.size < design.settling.max_trips
    invariant every at, reading in history { reading.pulses == hold.seen[at].pulses }

    progress = trip_with_retry(
      cavity,
      field,
      design.settling,
      is_first: history.is_empty(),
    ) catch reason {
      return Ending { outcome: Outcome.invalid(reason, history.size + 1, :cavity), next: none }
    }

    Progress { next, output, has_died } = take progress
    field = next
    history.push(Reading {
      energy_pj: output.energy_pj,
      peak_w: profile.peak(output.powers_w),
      pulses: output.pulses,
    })

    has_held = hold.observe(output)
    verdict: Verdict = if has_died {
      :collapsed
    } else if has_held {
      if output.pulses == 1 {
        :stable
      } else {
        :multiple(output.pulses, output.pulses, has_held: true)
      }
    } else if history.size == design.settling.max_trips {
      trend.judge(history, design.settling)
    } else {
      continue
    }

    return Ending {
      outcome: Outcome.valid(verdict, Finding { output, history }),
      next: if has_died { none } else { field },
    }
  }
}

fn starting_light(noise: Noise, grid: Grid, seed: Int, carried: Field?) -> Field {
  if carried is some(field) { noise.stir(field, grid, seed) } else { noise.burst(grid, seed) }
}
