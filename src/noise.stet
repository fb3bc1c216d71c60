// The burst of noise that a run starts from, or that stirs the light that it carries on with.
import json { Json }
import random
import ./complex { Complex }
import ./grid { Grid, nm_per_thz }
import ./light { Field, Spectrum }
import ./numbers { Positive }

// Light is stirred with noise that has this share of its energy.
const stirring_share = 1e-4

// The widths are at half of the average power. One that's left out is an eighth of its window.
pub data Noise {
  energy_pj: Positive = 1.0,
  duration_ps: Positive? = none,
  bandwidth_nm: Positive? = none,
}

pub Noise is Json

pub fn Noise.burst(self, grid: Grid, seed: Int) -> Field {
  duration_ps = @duration_ps else (grid.window_ps / 8.0)
  bandwidth_thz =
    @bandwidth_nm.map(nm => nm / nm_per_thz(grid.center_nm)) else (grid.window_thz() / 8.0)

  // Each frequency has its own stream, so more samples in the same window don't change its draw.
  colors = List.filled_by(grid.size, at => {
    var rng = random.stream(seed, at - grid.size / 2)
    Complex { re: rng.normal(), im: rng.normal() } * envelope(grid.offset_thz(at), bandwidth_thz)
  })

  var field = Spectrum { samples: colors }.into_field_unchecked(grid)
  for at, edit sample in field.samples { sample = sample * envelope(grid.time_ps(at), duration_ps) }
  field.scaled(@energy_pj / field.energy_pj(grid))
}

// Adds a little of the seed's burst, since a perfectly clean pulse can hide an instability. The
// light keeps its energy.
pub fn Noise.stir(self, field: Field, grid: Grid, seed: Int) -> Field {
  energy_pj = field.energy_pj(grid)
  burst = @burst(grid, seed)
  var sum = burst.scaled(stirring_share * energy_pj / burst.energy_pj(grid))
  for at, edit sample in sum.samples { sample = sample + field.samples[at] }
  sum.scaled(energy_pj / sum.energy_pj(grid))
}

fn envelope(position: F64, width: F64) -> F64 { (-2.0 * (position / width).powi(2)).exp2() }
