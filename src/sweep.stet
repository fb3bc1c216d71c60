// Maps a cavity's behavior against pump strength.
import parallel
import printf
import ./design { Design }
import ./run
import ./summary { Summary }

// The runs at one pump strength, for seeds 1, 2, 3 and so on.
pub data Level { pump: F64, runs: List<Summary> }

pub fn map(design: Design, pumps: [F64], seeds: Size) -> List<Level> {
  // Each row is the run that its own pump and seed give alone, and none is left out.
  claim result.size == pumps.size
  claim every at, level in result {
    identical(level.pump, pumps[at])
      and level.runs.size == seeds
      and every row, summary in level.runs {
        identical(
          summary,
          Summary.of(run.simulate(design, pumps[at], row + 1), design.grid(), pumps[at], row + 1),
        )
      }
  }

  grid = design.grid()
  parallel.map(pumps, pump => Level {
    pump,
    runs: parallel.filled_by(
      seeds,
      at => Summary.of(run.simulate(design, pump, at + 1), grid, pump, at + 1),
    ),
  })
}

// Evenly spaced strengths, including both ends. They're rounded to 12 digits, so that a map says
// 0.3 and not 0.30000000000000004, and a run with that pump repeats it exactly.
pub fn pumps_between(low: F64, high: F64, points: Size) -> List<F64> {
  require points >= 2

  List.filled_by(points, at => {
    pump = low + (high - low) * (F64(at) / F64(points - 1))
    printf.format_double(pump, 'g', 12).to_float() else panic("a printed number reads back")
  })
}

// The stretches of levels at which every seed gave a stable pulse.
pub fn stable_ranges(levels: [Level]) -> List<(F64, F64)> {
  stable_stretches(levels.map(level => Mark {
    pump: level.pump,
    is_stable: level.runs.all(summary => summary.verdict is :stable),
  }))
}

// Whether the laser was stable at one pump of a map or a ramp.
pub data Mark { pump: F64, is_stable: Bool }

// Each unbroken stretch of stable marks, as its first and last pump.
pub fn stable_stretches(marks: [Mark]) -> List<(F64, F64)> {
  var ranges = List<(F64, F64)>()
  for stretch in marks.chunks_by(mark => mark.is_stable) {
    if stretch[0].is_stable {
      ranges.push((stretch[0].pump, stretch[stretch.size - 1].pump))
    }
  }

  ranges
}
