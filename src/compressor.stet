// A grating pair on the bench, which the pulse goes through after it has left the cavity.
import json { Json }
import ./design { Design }
import ./fiber { Fiber, StepLimits }
import ./figures { Figures }
import ./grid { Grid }
import ./light { Field, Invalid, is_clear_of_edges }
import ./numbers { Finite }
import ./outcome { Outcome }
import ./snapshot { Snapshot }

pub data Compressed { gdd_ps2: F64, duration_ps: F64, peak_w: F64, pedestal_share: F64 }

pub Compressed is Json

// A run as it's reported, once any compressor has had its turn.
pub data Bench { outcome: Outcome, compressed: Compressed? }

// Measures a stable pulse after the compressor, if a GDD is given. If that fails, the run is
// invalid.
pub fn compress(take outcome: Outcome, design: Design, gdd_ps2: Finite?) -> Bench {
  // Only a stable pulse is compressed, and only if that was asked for.
  claim (measure called) == (gdd_ps2 is not none and (old outcome).verdict is :stable)

  // It's the output that was judged.
  claim before measure(output, grid, used_ps2, faintest_pulse) {
    (old outcome).finding is some(finding)
      and identical(output, finding.output)
      and identical(grid, design.grid())
      and identical(gdd_ps2, used_ps2)
      and identical(faintest_pulse, design.settling.faintest_pulse)
  }

  // A failure leaves no figures, and the compressor is named. Otherwise the run is as it ended,
  // with what was measured.
  claim if measure failed _ {
    result.outcome.verdict is :invalid(_, :compressor) and result.compressed is none
  } else {
    identical(result.outcome, old outcome)
      and ((measure never called and result.compressed is none)
        or (last measure returned pulse and identical(result.compressed, pulse)))
  }

  // No failed edge check is ignored.
  claim if light.check_edges failed _ { result.outcome.verdict is :invalid(_, :compressor) }

  var compressed: Compressed? = none
  if gdd_ps2 is some(gdd) and outcome.stable_pulse() is some(output) {
    compressed = measure(output, design.grid(), gdd, design.settling.faintest_pulse) catch reason {
      return Bench {
        outcome: Outcome.invalid(reason, outcome.trips, :compressor),
        compressed: none,
      }
    }
  }

  Bench { outcome, compressed }
}

// It fails as a fiber does, if light reaches an edge or can't be computed.
fn measure(output: Snapshot, grid: Grid, gdd_ps2: Finite, faintest_pulse: F64) -> Compressed {
  // The light that leaves is centered and measured just as the tap's is.
  claim if succeeds {
    leaving = transmit(output.field, grid, gdd_ps2)
    expected = Figures.of(Snapshot.of(leaving, grid, faintest_pulse), grid)
    identical(result.gdd_ps2, gdd_ps2)
      and identical(result.duration_ps, expected.duration_ps)
      and identical(result.peak_w, expected.peak_w)
      and identical(result.pedestal_share, expected.pedestal_share)
  }

  // Light at an edge of either window is never measured.
  claim before Figures.of(measured) {
    is_clear_of_edges(measured.field.samples)
      and is_clear_of_edges(measured.field.into_spectrum(grid).samples)
  }

  // Side lobes are expected, so the snapshot's count of pulses isn't used.
  seen = Snapshot.of(transmit(output.field, grid, gdd_ps2), grid, faintest_pulse)
  if seen.has_underflowed() { fail Invalid.overflow }

  figures = Figures.of(seen, grid)
  Compressed {
    gdd_ps2,
    duration_ps: figures.duration_ps,
    peak_w: figures.peak_w,
    pedestal_share: figures.pedestal_share,
  }
}

// It's a kilometer of fiber that only disperses. One turn of each color's phase would be exact, but
// light could then wrap around the time window unseen, which a fiber's steps prevent.
fn transmit(take field: Field, grid: Grid, gdd_ps2: Finite) -> Field {
  gratings = Fiber { length_m: 1000.0, beta2_ps2_per_km: gdd_ps2, gamma_per_w_km: 0.0 }
  gratings.transmit(field, grid, StepLimits { max_length_m: gratings.length_m })
}
