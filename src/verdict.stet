// What a run was found to have done. It's kept in this one shape until it's printed.
import ./light { Invalid }

// `multiple` counts its own pulses, so only `breathing` and `unsettled` have to tell of a split.
pub type Verdict =
  | stable
  | multiple(fewest: Int, most: Int, has_held: Bool)
  | breathing(Breathing, Split?)
  | collapsed
  | unsettled(Split?)
  | invalid(Invalid, Place)

// A swing is the difference between the highest and lowest values, as a share of the highest.
pub data Breathing { period_trips: F64, energy_swing: F64, peak_swing: F64 }

// The output had two or more pulses on `trips` of the last `of` trips, and never more than `most`.
pub data Split { trips: Int, of: Int, most: Int }

// Where a run became invalid.
pub type Place = cavity | compressor

// The word that the reports use.
pub fn Verdict.word(self) -> Str {
  claim (result == "stable") == (self is :stable)
  claim (result == "breathing") == (self is :breathing(_, _))
  claim (result == "unsettled") == (self is :unsettled(_))
  claim (result == "double") == (self is :multiple(_, 2, _))
  claim (result == "multiple") == (self is :multiple(_, most, _) and most != 2)
  claim (result == "collapsed") == (self is :collapsed)
  claim (result == "invalid") == (self is :invalid(_, _))

  match self {
    :stable => "stable"
    :multiple(_, most, _) => if most == 2 { "double" } else { "multiple" }
    :breathing(_, _) => "breathing"
    :collapsed => "collapsed"
    :unsettled(_) => "unsettled"
    :invalid(_, _) => "invalid"
  }
}

pub fn Verdict.split(self) -> Split? {
  if self is :breathing(_, split) | :unsettled(split) { split } else { none }
}
