// A cavity file: the parts, and how to simulate them.
import json { Json }
import ./cavity { Cavity, Parts }
import ./fiber { StepLimits }
import ./fourier { is_power_of_two }
import ./grid { Grid, frequency_thz }
import ./hold { Settling }
import ./noise { Noise }
import ./numbers { Positive }
import ./optics { Band, Filter }

// With fewer, an edge would be under four samples wide. The most take about 2.2 GB for each run.
pub type Samples = Int
  where 64 <= it <= 1 << 24 and is_power_of_two(it), "must be a power of two from 64 to 16777216"

pub data Design {
  wavelength_nm: Positive,
  window_ps: Positive,
  samples: Samples,
  parts: Parts,
  noise: Noise = Noise {},
  settling: Settling = Settling {},
  steps: StepLimits = StepLimits {},
}
  where F64(samples) / window_ps / 2.0 < frequency_thz(wavelength_nm),
    "the frequency window reaches zero: use fewer samples or a longer window_ps"

Design is Json

pub fn parse(source: [u8]) -> Design {
  design = json.decode_strict<Design>(source)
  for at, part in design.parts {
    if part is :filter(filter) and design.misfit(filter) is some(reason) {
      fail json.Error { path: "parts[{at}]", reason }
    }
  }

  design
}

// Why a filter's band might hold no frequency sample. It would then block light that a real one
// passes, and a working laser would seem to collapse.
fn Design.misfit(self, filter: Filter) -> LogLine? {
  Band { center_thz, half_width_thz } = filter.band(@wavelength_nm)
  sample_thz = 1.0 / @window_ps
  (lowest_thz, highest_thz) = (F64(-@samples / 2) * sample_thz, F64(@samples / 2 - 1) * sample_thz)
  if 2.0 * half_width_thz < sample_thz {
    "the filter is narrower than the spacing of the frequency samples: raise window_ps"
  } else if center_thz + half_width_thz < lowest_thz or center_thz - half_width_thz > highest_thz {
    "the filter's band is outside the frequency window: check center_nm or raise samples"
  } else {
    none
  }
}

pub fn Design.grid(self) -> Grid { Grid.new(@samples, @window_ps, @wavelength_nm) }

pub fn Design.cavity(self, pump: F64) -> Cavity {
  // The parts stay as they were listed.
  claim identical(result.parts, @parts) and identical(result.steps, @steps)
  claim identical(result.pump, pump) and identical(result.grid, @grid())

  Cavity { parts: @parts, grid: @grid(), steps: @steps, pump }
}
