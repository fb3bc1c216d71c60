// Every report, in text and in JSON, has to warn of split light and of separate peaks.
import ./design
import ./export
import ./grid { frequency_thz }
import ./lasers { quick_laser }
import ./made_up { history_of, made_up_outcome, oscillation }
import ./ramp { Ramp, Step }
import ./report
import ./shapes { added, detuned, gaussian }
import ./summary { Summary }
import ./sweep { Level }
import ./trend
import ./verdict { Verdict }

type PulseCount = Int where 1 <= it <= 4

test "every report of a breathing or unsettled run says if it was split, and no other does" (
  counts: List<PulseCount>,
) {
  // The counts are the last quarter, rounded down. The trips before it had more pulses than any.
  history = history_of(List.filled(3 * counts.size + each(0, 3), 9) + counts)
  (verdict, should_tell) = each(
    (Verdict.breathing(oscillation, trend.split(history)), true),
    (Verdict.unsettled(trend.split(history)), true),
    (Verdict.stable, false),
    (Verdict.multiple(1, 4, false), false),
    (Verdict.multiple(2, 2, true), false),
    (Verdict.collapsed, false),
  )

  laser = design.parse(quick_laser.replace(`"samples": 512`, `"samples": 64`))
  outcome = made_up_outcome(verdict, gaussian(laser.grid(), 1.0, 2.0), laser.grid(), history)
  levels = [Level { pump: 1.0, runs: [Summary.of(outcome, laser.grid(), 1.0, 1)] }]
  (run_text, map_text) = (report.of_run(laser, outcome), report.of_map(levels))
  (run_json, map_json) = (export.of_run(outcome, laser.grid(), 1.0, 1), export.of_map(levels))

  trips = counts.count(pulses => pulses > 1)
  if should_tell and trips > 0 and counts.max() is some(most) {
    expect run_text.lines()[2]
      == "It was split on {trips} of the last {counts.size} trips, into at most {most} pulses."

    before = if verdict is :unsettled(_) { "  " } else { " every 2.5 trips, " }
    expect map_text.lines()[1].ends_with("{before}split on {trips} of {counts.size} trips")

    field = ",\"split\":\{\"trips\":{trips},\"of\":{counts.size},\"most\":{most}}"
    expect run_json.contains(field + `,"traces":`) and map_json.ends_with(field + "}]\n")
  } else {
    for printed in [run_text, map_text, run_json, map_json] { expect not printed.contains("split") }
  }
}

// A Gaussian line in a spectrum, up to 2 THz from the middle and from 0.13 to 1.4 THz wide.
data Line { height: u8, width: u8, offset: i8 }
type Lines = List<Line> where 1 <= it.size <= 3

fn Line.amplitude(self) -> F64 { 1.0 + F64(@height) / 256.0 }
fn Line.width_thz(self) -> F64 { 0.13 + F64(@width) / 200.0 }
fn Line.offset_thz(self) -> F64 { F64(@offset) / 64.0 }

// The lowest dip between two frequencies, as a share of the peak. It's 1 if there's none.
fn lowest_dip(lines: [Line], low_thz: F64, high_thz: F64) -> F64 {
  powers = List.filled_by(2001, at => {
    offset_thz = low_thz + (high_thz - low_thz) * F64(at) / 2000.0
    var amplitude = 0.0
    for line in lines {
      detuning = (offset_thz - line.offset_thz()) / line.width_thz()
      amplitude += line.amplitude() * (-2.0 * detuning * detuning).exp2()
    }

    amplitude * amplitude
  })

  peak = powers.max() else panic("there are points")
  var lowest = peak
  for at in 1..2000 {
    if powers[at] <= min(powers[at - 1], powers[at + 1]) { lowest = min(lowest, powers[at]) }
  }

  lowest / peak
}

test "every report says if the spectrum falls below half within its bandwidth, and only then" (
  lines: Lines,
) {
  laser = design.parse(quick_laser)
  grid = laser.grid()
  var field = gaussian(grid, 0.0, 1.0)
  for line in lines {
    peak_w = (line.amplitude() * line.width_thz()).powi(2)
    pulse = gaussian(grid, peak_w, 0.441271 / line.width_thz())
    field = added(field, detuned(pulse, grid, line.offset_thz()))
  }

  outcome = made_up_outcome(:stable, field, grid, history: [])
  summary = Summary.of(outcome, grid, 1.0, 1)
  figures = summary.figures else panic("it's stable")
  middle_thz = frequency_thz(figures.center_nm) - frequency_thz(1550.0)
  reach_thz = figures.bandwidth_thz / 2.0
  dip = lowest_dip(lines, middle_thz - reach_thz, middle_thz + reach_thz)
  if dip.is_near(0.5, 0.001) { return }  // That's too close for the model to call.

  levels = [Level { pump: 1.0, runs: [summary] }]
  ramp = Ramp { steps: [Step { way: :up, start: :noise, summary }], limits: [] }
  remark = if dip < 0.5 { " across separate peaks" } else { "" }
  expect report.of_run(laser, outcome).contains(" THz){remark}\ntime-bandwidth ")
  for table in [report.of_map(levels), report.of_ramp(ramp)] {
    expect table.lines()[1].ends_with(" nm{remark}")
  }

  flag = if dip < 0.5 { `,"separate_peaks":true` } else { "" }
  for printed in [
    export.of_run(outcome, grid, 1.0, 1),
    export.of_map(levels),
    export.of_ramp(ramp),
  ] {
    expect printed.contains("\"time_bandwidth_product\":{figures.time_bandwidth_product}{flag}}")
  }
}
