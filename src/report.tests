import ./lasers { quick_laser }
import ./light { Field }
import ./made_up { history_of, made_up_outcome, oscillation }
import ./shapes { gaussian, test_grid, unequal_pair }

// The report on a run that ended with this light, on its third trip.
fn report_on(verdict: Verdict, take light: Field, faintest_pulse: F64 = 0.01) -> Text {
  var laser = design.parse(quick_laser)
  laser.window_ps = test_grid().window_ps
  laser.settling.faintest_pulse = faintest_pulse
  history = history_of([1, 1, 1])
  of_run(laser, made_up_outcome(verdict, light, test_grid(), history, faintest_pulse))
}

test "each figure is printed beside its own name and unit" {
  figures = Figures {
    duration_ps: 0.123456,
    energy_pj: 23.4567,
    peak_w: 345.678,
    pedestal_share: 0.0456,
    center_nm: 1567.891,
    bandwidth_nm: 6.78912,
    bandwidth_thz: 0.789123,
    time_bandwidth_product: 0.891234,
  }

  expect data_sheet(figures) == """

    duration        0.1235 ps
    energy          23.46 pJ
    peak power      345.7 W
    pedestal        4.56% of the energy
    center          1567.89 nm
    bandwidth       6.789 nm (0.7891 THz)
    time-bandwidth  0.8912
    """
}

test "each compressed figure is printed beside its own name and unit" {
  pulse = Compressed {
    gdd_ps2: -0.987654,
    duration_ps: 0.123456,
    peak_w: 3456.78,
    pedestal_share: 0.04567,
  }

  expect compressed_sheet(pulse) == """

    After the compressor
    dispersion      -0.9877 ps2
    duration        0.1235 ps
    peak power      3457 W
    pedestal        4.57% of the energy
    """
}

test "the plots show the brighter pulse as the earlier and bluer one" {
  // Each plot ends where its Gaussians fall to 0.2% of the higher peak.
  expect report_on(:multiple(2, 2, true), unequal_pair(test_grid())) == """
    double on round trip 3
    2 pulses, whose shape and energy held for 20 trips.

    Power on the last trip, peaking at 39.98, 9.996 W
              ▆█▅
             ▇███▅
            ▄█████▂
           ▁███████
           ████████▇
          ▇█████████▅
         ▃███████████▂                                 ▂▄▇██▆▄▁
     ▁▁▃▆█████████████▅▃▁                         ▁▁▂▄▇████████▆▃▂▁
    ┬───────────────────────────────┬───────────────────────────────┬
    -2.699 ps                   1.711 ps                     6.121 ps

    Spectrum
                ▇█▇
               █████▃
              ▆██████
             ▇███████▇
            ▂█████████▂
           ▁███████████▅
          ▄█████████████▄                            ▃▅▇██▇▅▃
      ▁▂▄▆███████████████▆▄▂▁                  ▁▂▂▄▅██████████▅▄▂▁▁
    ┬───────────────────────────────┬───────────────────────────────┬
    1536.80 nm                 1549.69 nm                  1562.80 nm

    """
}

test "the peaks that are listed are those that the designer asked to have counted" {
  expect report_on(:stable, unequal_pair(test_grid()), 0.3).contains("peaking at 39.98 W\n")
}

test "each verdict is explained, and only a stable one has a data sheet" {
  (verdict, word, explanation) = each(
    (Verdict.stable, "stable", "One pulse, whose shape and energy held for 20 trips."),
    (
      Verdict.multiple(3, 3, true),
      "multiple",
      "3 pulses, whose shape and energy held for 20 trips.",
    ),
    (
      Verdict.multiple(2, 4, false),
      "multiple",
      "2 to 4 pulses, which were still changing when the trips ran out.",
    ),
    (
      Verdict.breathing(oscillation, none),
      "breathing",
      "The energy swings by 10.00% and the peak power by 30.00%, about every 2.5 trips.",
    ),
    (
      Verdict.unsettled(none),
      "unsettled",
      "The light was still changing when the trips ran out. More may settle it.",
    ),
  )

  printed = report_on(verdict, gaussian(test_grid(), 1.0, 1.0))
  expect printed.starts_with("{word} on round trip 3\n{explanation}\n")
  expect printed.contains("\nduration ") == (word == "stable")
}

test "an invalid run says what to change" {
  (reason, remedy) = each(
    (Invalid.time_edge, "Raise window_ps"),
    (Invalid.frequency_edge, "Raise samples"),
    (Invalid.overflow, "Check the units"),
  )
  expect of_run(design.parse(quick_laser), Outcome.invalid(reason, 9, :cavity)).contains(remedy)
}

test "a map tells steady pulses from changing ones, and says if no pump was stable" {
  steady = Summary { pump: 1.5, seed: 1, verdict: :multiple(2, 2, true), trips: 70, figures: none }
  changing = Summary { ..steady, seed: 2, verdict: :multiple(2, 5, false) }
  expect of_map([Level { pump: 1.5, runs: [steady, changing] }]) == """
    pump           seed  verdict    trips  details
    1.5               1  double        70  2 pulses, steady
    1.5               2  multiple      70  2 to 5 pulses, changing

    Pumps that were stable from every seed: none

    """
}
