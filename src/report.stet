// The reports that people read.
import printf
import ./compressor { Compressed }
import ./design { Design }
import ./figures { Figures }
import ./grid { Grid }
import ./light { Invalid }
import ./outcome { Outcome }
import ./plot
import ./profile
import ./pulse_count
import ./ramp { Ramp, Step }
import ./snapshot { Snapshot }
import ./summary { Summary }
import ./sweep { Level }
import ./verdict { Place, Verdict }

pub fn of_run(design: Design, outcome: Outcome, compressed: Compressed? = none) -> Text {
  grid = design.grid()
  var lines: List<Text> = [
    "{outcome.verdict.word()} on round trip {outcome.trips}",
    explain(outcome.verdict, design.settling.hold_trips),
  ]

  if outcome.verdict.split() is some(split) {
    lines.push(
      "It was split on {split.trips} of the last {split.of} trips, into at most {split.most} pulses."
    )
  }

  if outcome.figures(grid) is some(figures) { lines.push(data_sheet(figures)) }
  if compressed is some(pulse) { lines.push(compressed_sheet(pulse)) }
  if outcome.finding is some(finding) and outcome.verdict is not :collapsed {
    lines.push(picture(finding.output, grid, design.settling.faintest_pulse))
  }

  lines.join("\n") + "\n"
}

fn picture(output: Snapshot, grid: Grid, faintest_pulse: F64) -> Text {
  peaks = list_peaks(pulse_count.pulse_peaks(output.powers_w, faintest_pulse))
  in_time = plot.draw(output.powers_w, at => {
    time_ps = grid.time_ps(0) + at * grid.sample_ps()
    "{time_ps.to_fixed(3)} ps".replace("-0.000", "0.000")
  })

  // Reversing the frequencies makes the wavelengths rise.
  in_color = plot.draw(output.spectrum_pj_per_thz.reversed(), at => {
    offset_thz = grid.offset_thz(grid.size - 1) - at * grid.sample_thz()
    "{grid.wavelength_nm(offset_thz).to_fixed(2)} nm"
  })

  "\nPower on the last trip, {peaks}\n{in_time}\n\nSpectrum\n{in_color}"
}

// Noisy light can have thousands of peaks, so only a few are listed one by one.
fn list_peaks(peaks_w: [F64]) -> Text {
  if peaks_w.size > 5 {
    return "with {peaks_w.size} peaks of up to {figure(profile.peak(peaks_w))} W"
  }

  "peaking at {peaks_w.map(peak_w => figure(peak_w)).join(", ")} W"
}

expect list_peaks([4.5, 423.44]) == "peaking at 4.5, 423.4 W"
expect list_peaks([1.0, 2.0, 9.0, 1.0, 2.0, 3.0]) == "with 6 peaks of up to 9 W"

table advice(place: Place, reason: Invalid) -> Str {
  :compressor | _               => """
    The pulse was stable at the tap, but the run became invalid in the compressor.
    Check that the GDD is in ps2, or raise window_ps and samples together.
    """
  :cavity     | :time_edge      => """
    Light reached the edge of the time window. Raise window_ps and samples together.
    If light fills any window, the cavity isn't forming a pulse.
    """
  :cavity     | :frequency_edge => "Light reached the edge of the frequency window. Raise samples."
  :cavity     | :overflow       => "The numbers left the range that can be computed. Check the units in the cavity file."
}

fn explain(verdict: Verdict, hold_trips: Int) -> Text {
  held = "held for {hold_trips.with_noun("trip", "trips")}"
  match verdict {
    :stable => "One pulse, whose shape and energy {held}."
    :multiple(count, _, true) => "{count} pulses, whose shape and energy {held}."
    :multiple(fewest, most, false) =>
      "{range(fewest, most)} pulses, which were still changing when the trips ran out."
    :breathing(found, _) => {
      (energy, peak) = (percent(found.energy_swing), percent(found.peak_swing))
      period = found.period_trips.to_fixed(1)
      "The energy swings by {energy} and the peak power by {peak}, about every {period} trips."
    }
    :collapsed => "The light died away to less than one photon."
    :unsettled(_) => "The light was still changing when the trips ran out. More may settle it."
    :invalid(reason, place) => advice(place, reason)
  }
}

fn data_sheet(figures: Figures) -> Text {
  bandwidth = "{figure(figures.bandwidth_nm)} nm ({figure(figures.bandwidth_thz)} THz)"
  """

    duration        {figure(figures.duration_ps)} ps
    energy          {figure(figures.energy_pj)} pJ
    peak power      {figure(figures.peak_w)} W
    pedestal        {percent(figures.pedestal_share)} of the energy
    center          {figures.center_nm.to_fixed(2)} nm
    bandwidth       {bandwidth}{bandwidth_warning(figures)}
    time-bandwidth  {figure(figures.time_bandwidth_product)}
    """
}

fn bandwidth_warning(figures: Figures) -> Str {
  if figures.separate_peaks { " across separate peaks" } else { "" }
}

fn compressed_sheet(pulse: Compressed) -> Text {
  """

    After the compressor
    dispersion      {figure(pulse.gdd_ps2)} ps2
    duration        {figure(pulse.duration_ps)} ps
    peak power      {figure(pulse.peak_w)} W
    pedestal        {percent(pulse.pedestal_share)} of the energy
    """
}

pub fn of_map(levels: [Level]) -> Text {
  var lines: List<Text> = [table_row("pump", "seed", "verdict", "trips", "details")]
  for level in levels {
    for summary in level.runs {
      lines.push(summary_row(summary, "{summary.seed}".pad_start(4)))
    }
  }

  conclusion = list_ranges(sweep.stable_ranges(levels))
  "{lines.join("\n")}\n\nPumps that were stable from every seed: {conclusion}\n"
}

pub fn of_ramp(found: Ramp) -> Text {
  var lines: List<Text> = [table_row("pump", "way   start  ", "verdict", "trips", "details")]
  for step in found.steps { lines.push(step_row(step)) }

  lines.push("\nStable on the way up: {list_ranges(found.stable_ranges(:up))}")
  lines.push("Stable on the way down: {list_ranges(found.stable_ranges(:down))}")
  for limit in found.limits {
    lines.push("\nLimit between:\n{step_row(limit.stable)}\n{step_row(limit.next)}")
  }

  lines.join("\n") + "\n"
}

fn step_row(step: Step) -> Text {
  summary_row(step.summary, "{step.way.name.pad_end(4)}  {step.start.name.pad_end(7)}")
}

// `origin` is the columns that say where the run's light came from, already padded.
fn summary_row(summary: Summary, origin: Str) -> Text {
  table_row("{summary.pump}", origin, summary.verdict.word(), "{summary.trips}", details(summary))
}

fn table_row(pump: Str, origin: Str, verdict: Str, trips: Str, remark: Str) -> Text {
  "{pump.pad_end(14)} {origin}  {verdict.pad_end(9)} {trips.pad_start(6)}  {remark}".trim_end()
}

fn details(summary: Summary) -> Text {
  found = verdict_details(summary)
  split = summary.verdict.split() else return found
  remark = "split on {split.trips} of {split.of} trips"
  if found.is_empty() { remark } else { "{found}, {remark}" }
}

fn verdict_details(summary: Summary) -> Text {
  match summary.verdict {
    :stable => {
      pulse = summary.figures else panic("a stable run has figures")
      "{figure(pulse.duration_ps)} ps, {figure(pulse.energy_pj)} pJ, {figure(pulse.bandwidth_nm)} nm"
        + bandwidth_warning(pulse)
    }
    :multiple(fewest, most, has_held) =>
      "{range(fewest, most)} pulses, {if has_held { "steady" } else { "changing" }}"
    :breathing(found, _) =>
      "peak swings {percent(found.peak_swing)} every {found.period_trips.to_fixed(1)} trips"
    :invalid(reason, _) => reason.name.replace("_", " ")
    :collapsed | :unsettled(_) => ""
  }
}

fn list_ranges(ranges: [(F64, F64)]) -> Text {
  if ranges.is_empty() { "none" } else { ranges.map(((low, high)) => range(low, high)).join(", ") }
}

fn range<T: Equal + Shown>(low: T, high: T) -> Text {
  if low == high { "{low}" } else { "{low} to {high}" }
}

fn percent(share: F64) -> Text { "{(100.0 * share).to_fixed(2)}%" }

// Four significant digits.
fn figure(value: F64) -> Text { printf.format_double(value, 'g', 4) }
