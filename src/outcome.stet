// How a run ended, and the light that it's judged by.
import ./grid { Grid }
import ./light { Invalid }
import ./snapshot { Figures, Snapshot }
import ./trend { Reading, late_counts, split_trips }
import ./verdict { Behavior, Place, Split }

// `output` is the last trip's, and `history` has a reading for each trip.
pub data Finding { behavior: Behavior, output: Snapshot, history: List<Reading> }

// An invalid run holds no light, so nothing can be reported from it.
pub type Outcome = valid(Finding) | invalid(reason: Invalid, trip: Int, place: Place)

pub fn Outcome.trips(self) -> Int {
  match self {
    :valid(finding) => finding.history.size
    :invalid(_, trip, _) => trip
  }
}

pub fn Outcome.verdict(self) -> Str {
  claim (result == "stable") == (self is :valid(found) and found.behavior is :stable)
  claim (result == "breathing") == (self is :valid(found) and found.behavior is :breathing(_))
  claim (result == "unsettled") == (self is :valid(found) and found.behavior is :unsettled)
  claim (result == "double") == (self is :valid(found) and found.behavior is :multiple(_, 2, _))
  claim (result == "multiple")
    == (self is :valid(found) and found.behavior is :multiple(_, most, _) and most != 2)
  claim (result == "collapsed") == (self is :valid(found) and found.behavior is :collapsed)
  claim (result == "invalid") == (self is :invalid(_, _, _))

  :valid(finding) = self else return "invalid"
  match finding.behavior {
    :stable => "stable"
    :multiple(_, most, _) => if most == 2 { "double" } else { "multiple" }
    :breathing(_) => "breathing"
    :collapsed => "collapsed"
    :unsettled => "unsettled"
  }
}

pub fn Outcome.figures(self, grid: Grid) -> Figures? {
  // Only a stable pulse has figures, and they're those of the output that was judged.
  claim (result is not none) == (self is :valid(found) and found.behavior is :stable)
  claim if result is some(figures) and self is :valid(found) {
    identical(figures, found.output.figures(grid))
  }

  if self is :valid(finding) and finding.behavior is :stable {
    finding.output.figures(grid)
  } else {
    none
  }
}

// How often the light was split, for the verdicts that don't give a count of pulses.
pub fn Outcome.split(self) -> Split? {
  // A breathing or unsettled run never hides a split trip in its last quarter, and no other has
  // this.
  claim (result is not none)
    == (self is :valid(found)
      and found.behavior is :breathing(_) | :unsettled
      and any count in late_counts(found.history) { count >= 2 })

  claim if result is some(split) and self is :valid(found) {
    counts = late_counts(found.history)
    split.trips == split_trips(found.history)
      and split.of == counts.size
      and counts.has(split.most)
      and every count in counts { count <= split.most }
  }

  if self is :valid(finding) and finding.behavior is :breathing(_) | :unsettled {
    trend.split(finding.history)
  } else {
    none
  }
}
