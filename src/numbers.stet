// The ranges of the numbers that a designer gives.

pub type Finite = F64 where it.is_finite(), "must be a finite number"
pub type Positive = F64 where it.is_finite() and it > 0.0, "must be a number above 0"
pub type NonNegative = F64 where it.is_finite() and it >= 0.0, "must be a number, 0 or more"
pub type Share = F64 where 0.0 <= it <= 1.0, "must be from 0 to 1"
pub type Fraction = F64 where 0.0 < it < 1.0, "must be above 0 and below 1"
pub type Count = Int where it >= 1

pub proof fn halving_keeps_order(low: F64, high: F64) {
  claim if low <= high { low / 2.0 <= high / 2.0 }
}
