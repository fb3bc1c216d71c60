// Counts the pulses in a sampled curve of power.
part pulse_count_proofs

import ./profile { peak }

// Two humps are separate if the power between them falls below this share of the lower one's peak.
// That's about Rayleigh's criterion.
const separating_dip = 0.75

// Some dip has a hump on each side that reaches `faintest_share` of the highest power.
pub spec fn has_two_pulses(powers: [F64], faintest_share: F64) -> Bool {
  is_split(powers, faintest_share * peak(powers))
}

spec fn is_split(powers: [F64], faintest: F64) -> Bool {
  any late in 0..powers.size { is_second_hump(powers, late, faintest) }
}

spec fn is_second_hump(powers: [F64], late: Int, faintest: F64) -> Bool {
  0 <= late < powers.size and any dip in 0..late {
    stands_above(powers[late], powers[dip], faintest) and follows_hump(powers, dip, faintest)
  }
}

spec fn follows_hump(powers: [F64], dip: Int, faintest: F64) -> Bool {
  0 <= dip < powers.size
    and any early in 0..dip { stands_above(powers[early], powers[dip], faintest) }
}

spec fn stands_above(hump: F64, dip: F64, faintest: F64) -> Bool {
  hump >= faintest and dip < 0.75 * hump
}

pub spec fn has_no_negative(powers: [F64]) -> Bool {
  every power in powers { not power < 0.0 }
}

pub fn count_pulses(powers: [F64], faintest_share: F64) -> Int {
  // Two pulses are never counted as one, and one is never counted as two.
  claim if has_no_negative(powers) { (result >= 2) == has_two_pulses(powers, faintest_share) }

  pulse_peaks(powers, faintest_share).size
}

// The peak power of each pulse, in order. A hump counts if it reaches `faintest_share` of the
// highest.
pub fn pulse_peaks(powers: [F64], faintest_share: F64) -> List<F64> {
  claim if has_no_negative(powers) { (result.size >= 2) == has_two_pulses(powers, faintest_share) }

  faintest = faintest_share * peak(powers)

  // `extreme` is the highest power so far in this pulse, or the lowest since the last one.
  var peaks = List<F64>(), is_in_pulse = false, extreme = 0.0
  spec is_real = has_no_negative(powers) and not faintest.is_nan()

  for at, power in powers {
    invariant if faintest.is_nan() { peaks.is_empty() and not is_in_pulse }
    invariant if is_real {
      match (peaks.size, is_in_pulse) {
        (0, false) => is_before_first(powers, at, faintest, extreme)
        (0, true) => is_in_first(powers, at, faintest, extreme)
        (1, false) => is_after_first(powers, at, faintest, extreme)
        else => is_split(powers, faintest)
      }
    }

    proof if is_real { read_next(powers, at, faintest, extreme) }
    if not is_in_pulse {
      is_in_pulse = power >= faintest and extreme < separating_dip * power
    } else if power < separating_dip * extreme {
      is_in_pulse = false
      peaks.push(extreme)
    }

    extreme = if is_in_pulse { max(extreme, power) } else { min(extreme, power) }
  }

  if is_in_pulse { peaks.push(extreme) }
  peaks
}
