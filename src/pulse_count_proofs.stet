// The invariants and the lemma behind the count of pulses.
part of pulse_count

// These three say what `pulse_peaks` knows of the samples before `at`, at each stage of its search.
spec fn is_before_first(powers: [F64], at: Int, faintest: F64, extreme: F64) -> Bool {
  0 <= at <= powers.size
    and extreme == 0.0
    and every early in 0..at { not stands_above(powers[early], 0.0, faintest) }
}

spec fn is_in_first(powers: [F64], at: Int, faintest: F64, extreme: F64) -> Bool {
  0 <= at <= powers.size
    and extreme >= faintest
    and (any top in 0..at { powers[top] == extreme })
    and (every early in 0..at {
      if stands_above(powers[early], 0.0, faintest) { powers[early] <= extreme }
    })
    and every dip in 0..at { not follows_hump(powers, dip, faintest) }
}

spec fn is_after_first(powers: [F64], at: Int, faintest: F64, extreme: F64) -> Bool {
  0 <= at <= powers.size
    and (any dip in 0..at {
      powers[dip] == extreme and follows_hump(powers, dip, faintest)
    })
    and (every dip in 0..at {
      if follows_hump(powers, dip, faintest) { extreme <= powers[dip] }
    })
    and every late in 0..at { not is_second_hump(powers, late, faintest) }
}

proof fn read_next(powers: [F64], at: Int, faintest: F64, extreme: F64) {
  require 0 <= at < powers.size, every power in powers { power >= 0.0 }

  spec power = powers[at]
  spec rises = power >= faintest and extreme < 0.75 * power
  claim if is_before_first(powers, at, faintest, extreme) {
    if rises {
      is_in_first(powers, at + 1, faintest, max(extreme, power))
    } else {
      is_before_first(powers, at + 1, faintest, min(extreme, power))
    }
  }

  claim if is_in_first(powers, at, faintest, extreme) {
    if power < 0.75 * extreme {
      is_after_first(powers, at + 1, faintest, min(extreme, power))
    } else {
      is_in_first(powers, at + 1, faintest, max(extreme, power))
    }
  }

  claim if is_after_first(powers, at, faintest, extreme) {
    if rises {
      is_split(powers, faintest)
    } else {
      is_after_first(powers, at + 1, faintest, min(extreme, power))
    }
  }
}
