// One run in brief, without its samples.
import json { Json }
import ./grid { Grid }
import ./light { Invalid }
import ./outcome { Outcome }
import ./snapshot { Figures }
import ./verdict { Breathing }

pub data Pulses { fewest: Int, most: Int, has_held: Bool }
pub data SplitTrips { trips: Int, of: Int, most: Int }

// Each optional field is there only for its own verdicts.
pub data Summary {
  pump: F64,
  seed: Int,
  verdict: Text,
  trips: Int,
  figures: Figures?,
  pulses: Pulses? = none,
  breathing: Breathing? = none,
  reason: Invalid? = none,
  in_compressor: Bool = false,
  split: SplitTrips? = none,
}

pub Summary is Json { omits_defaults = true }

pub fn Summary.of(outcome: Outcome, grid: Grid, pump: F64, seed: Int) -> Summary {
  claim result.verdict == outcome.verdict() and result.trips == outcome.trips()
  claim identical(result.pump, pump) and result.seed == seed
  claim identical(result.figures, outcome.figures(grid))
  claim (result.figures is not none) == (result.verdict == "stable")
  claim result.in_compressor == (outcome is :invalid(_, _, :compressor))
  claim match outcome.split() {
    some(split) => result.split == SplitTrips { trips: split.trips, of: split.of, most: split.most }
    none => result.split is none
  }

  var summary = Summary {
    pump,
    seed,
    verdict: outcome.verdict(),
    trips: outcome.trips(),
    figures: outcome.figures(grid),
    split: outcome.split()
      .map(split => SplitTrips { trips: split.trips, of: split.of, most: split.most }),
  }

  match outcome {
    :invalid(reason, _, place) => {
      summary.reason = reason
      summary.in_compressor = place is :compressor
    }
    :valid(finding) => match finding.behavior {
      :multiple(fewest, most, has_held) => summary.pulses = Pulses { fewest, most, has_held }
      :breathing(breathing) => summary.breathing = breathing
      :stable | :collapsed | :unsettled => {}
    }
  }

  summary
}
