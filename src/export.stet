// The reports that other programs read, as JSON.
import format { Flat }
import json { Json }
import ./compressor { Compressed }
import ./grid { Grid }
import ./outcome { Finding, Outcome }
import ./ramp { Ramp, Start, Step, Way }
import ./summary { Summary }
import ./sweep { Level }
import ./trend { Reading }

// The last trip's output, sample by sample, and a reading of every trip.
data Traces is Json {
  time_ps: List<F64>,
  power_w: List<F64>,
  offset_thz: List<F64>,
  wavelength_nm: List<F64>,
  spectrum_pj_per_thz: List<F64>,
  history: List<Reading>,
}

// A stable run's summary ends with its figures, so `compressed` comes straight after them.
data RunRecord is Json { summary: Flat<Summary>, compressed: Compressed?, traces: Traces? }

data StepRecord is Json { way: Way, start: Start, summary: Flat<Summary> }
data LimitRecord is Json { stable: StepRecord, next: StepRecord }
data RampRecord is Json { steps: List<StepRecord>, limits: List<LimitRecord> }

pub fn of_run(
  outcome: Outcome,
  grid: Grid,
  pump: F64,
  seed: Int,
  compressed: Compressed? = none,
) -> Text {
  record = RunRecord {
    summary: Flat(Summary.of(outcome, grid, pump, seed)),
    compressed,
    traces: if outcome is :valid(finding) { traces_of(finding, grid) } else { none },
  }

  json.encode(record) + "\n"
}

pub fn of_map(levels: [Level]) -> Text { json.encode(levels.flat_map(level => level.runs)) + "\n" }

pub fn of_ramp(found: Ramp) -> Text {
  record = RampRecord {
    steps: found.steps.map(step => record_of(step)),
    limits: found.limits.map(limit => LimitRecord {
      stable: record_of(limit.stable),
      next: record_of(limit.next),
    }),
  }

  json.encode(record) + "\n"
}

fn record_of(step: Step) -> StepRecord {
  StepRecord { way: step.way, start: step.start, summary: Flat(step.summary) }
}

fn traces_of(finding: Finding, grid: Grid) -> Traces {
  // The samples are the judged ones, and each is labeled with its own time and color.
  claim identical(result.power_w, finding.output.powers_w)
  claim identical(result.spectrum_pj_per_thz, finding.output.spectrum_pj_per_thz)
  claim every at in 0..grid.size {
    identical(result.time_ps.get(at), grid.time_ps(at))
      and identical(result.offset_thz.get(at), grid.offset_thz(at))
      and identical(result.wavelength_nm.get(at), grid.wavelength_nm(grid.offset_thz(at)))
  }

  offset_thz = List.filled_by(grid.size, at => grid.offset_thz(at))
  Traces {
    time_ps: List.filled_by(grid.size, at => grid.time_ps(at)),
    power_w: finding.output.powers_w,
    wavelength_nm: offset_thz.map(offset => grid.wavelength_nm(offset)),
    offset_thz,
    spectrum_pj_per_thz: finding.output.spectrum_pj_per_thz,
    history: finding.history,
  }
}
