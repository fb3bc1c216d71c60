// The reports that other programs read, as JSON.
import format { Flat }
import json { Json }
import ./compressor { Compressed }
import ./figures { Figures }
import ./grid { Grid }
import ./light { Invalid }
import ./outcome { Finding, Outcome }
import ./ramp { Ramp, Start, Step, Way }
import ./summary { Summary }
import ./sweep { Level }
import ./trend { Reading }
import ./verdict { Breathing, Split }

// A summary as it's printed. Each optional field is there only for its own verdicts.
data SummaryRecord {
  pump: F64,
  seed: Int,
  verdict: Text,
  trips: Int,
  figures: Figures?,
  pulses: PulsesRecord? = none,
  breathing: Breathing? = none,
  reason: Invalid? = none,
  in_compressor: Bool = false,
  split: Split? = none,
}

SummaryRecord is Json { omits_defaults = true }

data PulsesRecord { fewest: Int, most: Int, has_held: Bool }

// The last trip's output, sample by sample, and a reading of every trip.
data Traces is Json {
  time_ps: List<F64>,
  power_w: List<F64>,
  offset_thz: List<F64>,
  wavelength_nm: List<F64>,
  spectrum_pj_per_thz: List<F64>,
  history: List<Reading>,
}

// A stable run's summary ends with its figures, so `compressed` comes straight after them.
data RunRecord is Json { summary: Flat<SummaryRecord>, compressed: Compressed?, traces: Traces? }

data StepRecord is Json { way: Way, start: Start, summary: Flat<SummaryRecord> }
data LimitRecord is Json { stable: StepRecord, next: StepRecord }
data RampRecord is Json { steps: List<StepRecord>, limits: List<LimitRecord> }

pub fn of_run(
  outcome: Outcome,
  grid: Grid,
  pump: F64,
  seed: Int,
  compressed: Compressed? = none,
) -> Text {
  record = RunRecord {
    summary: Flat(summary_record(Summary.of(outcome, grid, pump, seed))),
    compressed,
    traces: if outcome.finding is some(finding) { traces_of(finding, grid) } else { none },
  }

  json.encode(record) + "\n"
}

pub fn of_map(levels: [Level]) -> Text {
  json.encode(levels.flat_map(level => level.runs.map(summary_record))) + "\n"
}

pub fn of_ramp(found: Ramp) -> Text {
  record = RampRecord {
    steps: found.steps.map(step => step_record(step)),
    limits: found.limits.map(limit => LimitRecord {
      stable: step_record(limit.stable),
      next: step_record(limit.next),
    }),
  }

  json.encode(record) + "\n"
}

fn step_record(step: Step) -> StepRecord {
  StepRecord { way: step.way, start: step.start, summary: Flat(summary_record(step.summary)) }
}

fn summary_record(summary: Summary) -> SummaryRecord {
  claim identical(result.pump, summary.pump) and result.seed == summary.seed
  claim result.verdict == summary.verdict.word() and result.trips == summary.trips
  claim identical(result.figures, summary.figures)
  claim result.in_compressor == (summary.verdict is :invalid(_, :compressor))
  claim if summary.verdict is :breathing(_, split) | :unsettled(split) {
    result.split == split
  } else {
    result.split is none
  }

  var record = SummaryRecord {
    pump: summary.pump,
    seed: summary.seed,
    verdict: summary.verdict.word(),
    trips: summary.trips,
    figures: summary.figures,
    split: summary.verdict.split(),
  }

  match summary.verdict {
    :multiple(fewest, most, has_held) => record.pulses = PulsesRecord { fewest, most, has_held }
    :breathing(breathing, _) => record.breathing = breathing
    :invalid(reason, place) => {
      record.reason = reason
      record.in_compressor = place is :compressor
    }
    :stable | :collapsed | :unsettled(_) => {}
  }

  record
}

fn traces_of(finding: Finding, grid: Grid) -> Traces {
  // The samples are the judged ones, and each is labeled with its own time and color.
  claim identical(result.power_w, finding.output.powers_w)
  claim identical(result.spectrum_pj_per_thz, finding.output.spectrum_pj_per_thz)
  claim every at in 0..grid.size {
    identical(result.time_ps.get(at), grid.time_ps(at))
      and identical(result.offset_thz.get(at), grid.offset_thz(at))
      and identical(result.wavelength_nm.get(at), grid.wavelength_nm(grid.offset_thz(at)))
  }

  offset_thz = List.filled_by(grid.size, at => grid.offset_thz(at))
  Traces {
    time_ps: List.filled_by(grid.size, at => grid.time_ps(at)),
    power_w: finding.output.powers_w,
    wavelength_nm: offset_thz.map(offset => grid.wavelength_nm(offset)),
    offset_thz,
    spectrum_pj_per_thz: finding.output.spectrum_pj_per_thz,
    history: finding.history,
  }
}
