import ./made_up { made_up_outcome, oscillation }
import ./shapes { test_grid, unequal_pair }
import ./verdict { Verdict }

const two_trips: List<Reading> = [
  Reading { energy_pj: 1.0, peak_w: 2.0, pulses: 3 },
  Reading { energy_pj: 4.0, peak_w: 5.0, pulses: 6 },
]

test "the brighter pulse is exported as the earlier and bluer one" {
  outcome = made_up_outcome(:unsettled(none), unequal_pair(test_grid()), test_grid(), two_trips)
  record = json.parse(of_run(outcome, test_grid(), 1.0, 1))
  traces = record.at("traces").decode<Traces>()

  moment = traces.power_w.find_max_by(power => power) else panic("there are samples")
  expect traces.time_ps[moment].is_near(-1.2, 0.04)

  color = traces.spectrum_pj_per_thz.find_max_by(power => power) else panic("there are samples")
  expect traces.offset_thz[color] == 1.0
  expect traces.wavelength_nm[color].is_near(1542.027, 0.001)
}

test "each verdict is exported with its own details, and the history in order" {
  (verdict, word, details) = each(
    (Verdict.multiple(2, 2, true), "double", `"pulses":{"fewest":2,"most":2,"has_held":true},`),
    (Verdict.multiple(2, 3, false), "multiple", `"pulses":{"fewest":2,"most":3,"has_held":false},`),
    (
      Verdict.breathing(oscillation, none),
      "breathing",
      `"breathing":{"period_trips":2.5,"energy_swing":0.1,"peak_swing":0.3},`,
    ),
    (Verdict.collapsed, "collapsed", ""),
    (Verdict.unsettled(none), "unsettled", ""),
  )

  outcome = made_up_outcome(verdict, unequal_pair(test_grid()), test_grid(), two_trips)
  printed = of_run(outcome, test_grid(), 1.5, 7)
  expect printed.starts_with(
    `{"pump":1.5,"seed":7,"verdict":"` + word + `","trips":2,` + details + `"traces":`
  )
  expect printed.contains(
    `"history":[{"energy_pj":1,"peak_w":2,"pulses":3},{"energy_pj":4,"peak_w":5,"pulses":6}]`
  )
}
