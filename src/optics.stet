// The parts that have no length: filters, absorbers and the output tap.
import json { Json }
import ./grid { Grid, frequency_thz, nm_per_thz }
import ./light { EdgeRule, Field }
import ./numbers { Fraction, NonNegative, Positive, Share }

pub data Filter {
  bandwidth_nm: Positive,       // The full width at half power.
  center_nm: Positive? = none,  // Without one, the filter is centered on the cavity's wavelength.
  order: Positive = 1.0,        // 1 is a Gaussian, and higher orders have flatter tops.
}

pub data Absorber {
  depth: Share,            // The loss that bright light bleaches away.
  saturation_w: Positive,  // The steady power that bleaches half of it.
  fixed_loss: Share = 0.0,
  recovery_ps: NonNegative = 0.0,
} where depth + fixed_loss <= 1.0, "depth and fixed_loss add up to more than 1"

pub data Tap { fraction: Fraction }

pub Filter is Json
pub Absorber is Json
pub Tap is Json

// Where a filter passes at least half of the power. Its center is an offset from the cavity's.
pub data Band { center_thz: F64, half_width_thz: F64 }

pub fn Filter.band(self, cavity_nm: F64) -> Band {
  center_nm = @center_nm else cavity_nm
  Band {
    center_thz: frequency_thz(center_nm) - frequency_thz(cavity_nm),
    half_width_thz: @bandwidth_nm / nm_per_thz(center_nm) / 2.0,
  }
}

pub fn Filter.transmit(self, take field: Field, grid: Grid, rule: EdgeRule = :strict) -> Field {
  Band { center_thz, half_width_thz } = @band(grid.center_nm)
  var spectrum = field.into_spectrum(grid, rule)
  for at, edit sample in spectrum.samples {
    detuning = (grid.offset_thz(at) - center_thz).abs() / half_width_thz
    sample = sample * (-detuning.pow(2.0 * @order) / 2.0).exp2()
  }

  spectrum.into_field(grid, rule)
}

// The loss q follows recovery dq/dt = depth - q (1 + power / saturation). That's solved exactly
// across each half of a sample, so a recovery of any speed is stable.
pub fn Absorber.transmit(self, take field: Field, grid: Grid) -> Field {
  var loss: F64 = @depth
  for edit sample in field.samples {
    bleaching = 1.0 + sample.power() / @saturation_w
    steady_loss = @depth / bleaching
    memory = if @recovery_ps == 0.0 {
      0.0
    } else {
      (-bleaching * grid.sample_ps() / (2.0 * @recovery_ps)).exp()
    }

    loss = steady_loss + (loss - steady_loss) * memory

    // Rounding can take a total loss of exactly 1 just past it.
    sample = sample * max(1.0 - @fixed_loss - loss, 0.0).sqrt()
    loss = steady_loss + (loss - steady_loss) * memory
  }

  field
}

// The light that stays in the cavity.
pub fn Tap.transmit(self, field: Field) -> Field { field.scaled(1.0 - @fraction) }

// The light that leaves it.
pub fn Tap.output(self, field: Field) -> Field { field.scaled(@fraction) }
