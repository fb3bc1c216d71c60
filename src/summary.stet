// One run in brief, without its samples.
import ./figures { Figures }
import ./grid { Grid }
import ./outcome { Outcome }
import ./verdict { Verdict }

// The figures aren't part of the verdict, since they're slow to measure on a large grid and are
// lost if the compressor fails.
pub data Summary { pump: F64, seed: Int, verdict: Verdict, trips: Int, figures: Figures? }

pub fn Summary.of(outcome: Outcome, grid: Grid, pump: F64, seed: Int) -> Summary {
  claim identical(result.verdict, outcome.verdict) and result.trips == outcome.trips
  claim identical(result.pump, pump) and result.seed == seed
  claim identical(result.figures, outcome.figures(grid))
  claim (result.figures is not none) == (result.verdict is :stable)

  Summary {
    pump,
    seed,
    verdict: outcome.verdict,
    trips: outcome.trips,
    figures: outcome.figures(grid),
  }
}
