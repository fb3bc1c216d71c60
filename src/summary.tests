import ./design
import ./export
import ./lasers { quick_laser }
import ./report
import ./run { Behavior, Finding }
import ./shapes { gaussian }
import ./snapshot { Snapshot }
import ./sweep { Level }
import ./trend { Reading }

type PulseCount = Int where 1 <= it <= 4

test "every report of a breathing or unsettled run says if it was split, and no other does" (
  counts: List<PulseCount>,
) {
  breathing = Breathing { period_trips: 2.5, energy_swing: 0.1, peak_swing: 0.3 }
  (behavior, should_tell) = each(
    (Behavior.breathing(breathing), true),
    (Behavior.unsettled, true),
    (Behavior.stable, false),
    (Behavior.multiple(1, 4, false), false),
    (Behavior.multiple(2, 2, true), false),
    (Behavior.collapsed, false),
  )

  // The counts are the last quarter, rounded down. The trips before it had more pulses than any.
  all_counts = List.filled(3 * counts.size + each(0, 3), 9) + counts
  history = all_counts.map(pulses => Reading { energy_pj: 1.0, peak_w: 1.0, pulses })
  laser = design.parse(quick_laser.replace(`"samples": 512`, `"samples": 64`))
  output = Snapshot.of(gaussian(laser.grid(), 1.0, 2.0), laser.grid(), 0.01)
  outcome = Outcome.valid(Finding { behavior, output, history })
  levels = [Level { pump: 1.0, runs: [Summary.of(outcome, laser.grid(), 1.0, 1)] }]
  (run_text, map_text) = (report.of_run(laser, outcome), report.of_map(levels))
  (run_json, map_json) = (export.of_run(outcome, laser.grid(), 1.0, 1), export.of_map(levels))

  trips = counts.count(pulses => pulses > 1)
  if should_tell and trips > 0 and counts.max() is some(most) {
    expect run_text.lines()[2]
      == "It was split on {trips} of the last {counts.size} trips, into at most {most} pulses."

    before = if behavior is :unsettled { "  " } else { " every 2.5 trips, " }
    expect map_text.lines()[1].ends_with("{before}split on {trips} of {counts.size} trips")

    field = ",\"split\":\{\"trips\":{trips},\"of\":{counts.size},\"most\":{most}}"
    expect run_json.contains(field + `,"traces":`) and map_json.ends_with(field + "}]\n")
  } else {
    for printed in [run_text, map_text, run_json, map_json] { expect not printed.contains("split") }
  }
}
