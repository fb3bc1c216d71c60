// What a run can be found to have done.
import json { Json }

pub type Behavior =
  | stable
  | multiple(fewest: Int, most: Int, has_held: Bool)
  | breathing(Breathing)
  | collapsed
  | unsettled

// Where a run became invalid.
pub type Place = cavity | compressor

// A swing is the difference between the highest and lowest values, as a share of the highest.
pub data Breathing { period_trips: F64, energy_swing: F64, peak_swing: F64 }

// The output had two or more pulses on `trips` of the last `of` trips. `fewest` and `most` are its
// counts of pulses over all of those.
pub data Split { trips: Int, of: Int, fewest: Int, most: Int }

pub Breathing is Json
