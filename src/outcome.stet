// How a run ended, and the light that it was judged by.
import ./figures { Figures }
import ./grid { Grid }
import ./light { Invalid }
import ./snapshot { Snapshot }
import ./trend { Reading }
import ./verdict { Place, Verdict }

// `output` is the last trip's, and `history` has a reading for each trip.
pub data Finding { output: Snapshot, history: List<Reading> }

// An invalid run holds no light, so nothing can be reported from it.
pub data Outcome { verdict: Verdict, trips: Int, finding: Finding? }
  where (finding is none) == (verdict is :invalid(_, _))

pub fn Outcome.valid(verdict: Verdict, take finding: Finding) -> Outcome {
  Outcome { verdict, trips: finding.history.size, finding }
}

pub fn Outcome.invalid(reason: Invalid, trip: Int, place: Place) -> Outcome {
  Outcome { verdict: :invalid(reason, place), trips: trip, finding: none }
}

// The output that was judged, if it's a stable pulse. No other light is given figures.
pub fn Outcome.stable_pulse(self) -> read Snapshot? {
  if @verdict is :stable and @finding is some(finding) { finding.output } else { none }
}

pub fn Outcome.figures(self, grid: Grid) -> Figures? {
  // Only a stable pulse has figures, and they're those of the output that was judged.
  claim (result is not none) == (@verdict is :stable)
  claim if result is some(figures) and @finding is some(finding) {
    identical(figures, Figures.of(finding.output, grid))
  }

  Figures.of(try @stable_pulse(), grid)
}
