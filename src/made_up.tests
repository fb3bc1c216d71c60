// Made-up outcomes, for the tests of how a run is reported.
import ./grid { Grid }
import ./light { Field }
import ./outcome { Finding, Outcome }
import ./snapshot { Snapshot }
import ./trend { Reading }
import ./verdict { Breathing, Verdict }

pub const oscillation = Breathing { period_trips: 2.5, energy_swing: 0.1, peak_swing: 0.3 }

// A run whose last output was this light, whether or not that bears out its verdict or history.
pub fn made_up_outcome(
  verdict: Verdict,
  take output: Field,
  grid: Grid,
  take history: List<Reading>,
  faintest_pulse: F64 = 0.01,
) -> Outcome {
  Outcome.valid(verdict, Finding { output: Snapshot.of(output, grid, faintest_pulse), history })
}

// A history with these counts of pulses, in which nothing else changes.
pub fn history_of(counts: [Int]) -> List<Reading> {
  counts.map(pulses => Reading { energy_pj: 1.0, peak_w: 1.0, pulses })
}
