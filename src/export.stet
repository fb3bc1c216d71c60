// The reports that other programs read, as JSON.
import format { Flat }
import json { Json }
import ./grid { Grid }
import ./run { Finding, Outcome }
import ./summary { Summary }
import ./sweep { Level }
import ./trend { Reading }

// The last trip's output, sample by sample, and a reading of every trip.
data Traces is Json {
  time_ps: List<F64>,
  power_w: List<F64>,
  offset_thz: List<F64>,
  wavelength_nm: List<F64>,
  spectrum_pj_per_thz: List<F64>,
  history: List<Reading>,
}

data RunRecord is Json { summary: Flat<Summary>, traces: Traces? }

pub fn of_run(outcome: Outcome, grid: Grid, pump: F64, seed: Int) -> Text {
  record = RunRecord {
    summary: Flat(Summary.of(outcome, grid, pump, seed)),
    traces: if outcome is :valid(finding) { traces_of(finding, grid) } else { none },
  }

  json.encode(record) + "\n"
}

pub fn of_map(levels: [Level]) -> Text { json.encode(levels.flat_map(level => level.runs)) + "\n" }

fn traces_of(finding: Finding, grid: Grid) -> Traces {
  // The samples are the judged ones, and each is labeled with its own time and color.
  claim identical(result.power_w, finding.output.powers_w)
  claim identical(result.spectrum_pj_per_thz, finding.output.spectrum_pj_per_thz)
  claim every at in 0..grid.size {
    identical(result.time_ps.get(at), grid.time_ps(at))
      and identical(result.offset_thz.get(at), grid.offset_thz(at))
      and identical(result.wavelength_nm.get(at), grid.wavelength_nm(grid.offset_thz(at)))
  }

  offset_thz = List.filled_by(grid.size, at => grid.offset_thz(at))
  Traces {
    time_ps: List.filled_by(grid.size, at => grid.time_ps(at)),
    power_w: finding.output.powers_w,
    wavelength_nm: offset_thz.map(offset => grid.wavelength_nm(offset)),
    offset_thz,
    spectrum_pj_per_thz: finding.output.spectrum_pj_per_thz,
    history: finding.history,
  }
}
