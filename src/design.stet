// A cavity file: the parts, and how to simulate them.
import json { Json }
import ./cavity { Cavity, Parts }
import ./fiber { StepLimits }
import ./fourier { is_power_of_two }
import ./grid { Grid, frequency_thz }
import ./hold { Settling }
import ./noise { Noise }
import ./numbers { Positive }

// With fewer, an edge would be under four samples wide. The most take about 2.2 GB for each run.
pub type Samples = Int
  where 64 <= it <= 1 << 24 and is_power_of_two(it), "must be a power of two from 64 to 16777216"

pub data Design {
  wavelength_nm: Positive,
  window_ps: Positive,
  samples: Samples,
  parts: Parts,
  noise: Noise = Noise {},
  settling: Settling = Settling {},
  steps: StepLimits = StepLimits {},
}
  where F64(samples) / window_ps / 2.0 < frequency_thz(wavelength_nm),
    "the frequency window reaches zero: use fewer samples or a longer window_ps"

Design is Json

pub fn parse(source: [u8]) -> Design { json.decode_strict<Design>(source) }

pub fn Design.grid(self) -> Grid { Grid.new(@samples, @window_ps, @wavelength_nm) }

pub fn Design.cavity(self, pump: F64) -> Cavity {
  // The parts stay as they were listed.
  claim identical(result.parts, @parts) and identical(result.steps, @steps)
  claim identical(result.pump, pump) and identical(result.grid, @grid())

  Cavity { parts: @parts, grid: @grid(), steps: @steps, pump }
}
