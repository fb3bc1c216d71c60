import ./run

type Hundredths = Int where 1 <= it <= 400
type TenthsOfSamples = Int where -480 <= it <= 480
type Order = Int where 1 <= it <= 8

const valid = """
  \{"wavelength_nm": 1550, "window_ps": 20, "samples": 256, "settling": \{"max_trips": 500}, "parts": [
    \{"type": "amplifier", "length_m": 1, "beta2_ps2_per_km": 20, "gamma_per_w_km": 3,
      "gain_db": 25, "saturation_pj": 40, "bandwidth_nm": 30},
    \{"type": "fiber", "length_m": 4, "beta2_ps2_per_km": -22, "gamma_per_w_km": 1.3},
    \{"type": "absorber", "depth": 0.3, "saturation_w": 50, "fixed_loss": 0.1},
    \{"type": "tap", "fraction": 0.2},
    \{"type": "filter", "bandwidth_nm": 12}
  ]}
  """

fn complaint(from: Str, to: Str) -> Text {
  _ = parse(valid.replace(from, to)) catch e { return "{e.path}: {e.reason}" }
  "none"
}

test "reads each kind of part, in the listed order" {
  design = parse(valid)
  expect design.parts is [:amplifier(_), :fiber(_), :absorber(_), :tap(_), :filter(_)]
  expect design.settling == Settling { max_trips: 500 }
}

test "what's left out has the default that README.md gives" {
  design = parse(valid.replace(`"settling": {"max_trips": 500}, `, ""))
  expect design.settling == Settling {
    hold_trips: 100,
    max_trips: 2000,
    energy_tolerance: 0.0001,
    shape_tolerance: 0.0001,
    faintest_pulse: 0.01,
  }

  expect design.steps == StepLimits { max_length_m: 0.1, max_phase_rad: 0.05 }
  expect design.noise == Noise { energy_pj: 1.0, duration_ps: none, bandwidth_nm: none }
}

test "the frequency window may come close to zero, but not reach it" {
  // 1550 nm is 193.4 THz, and these windows reach 191.0 and 193.9 THz below it.
  expect complaint(`"window_ps": 20`, `"window_ps": 0.67`) == "none"
  expect complaint(`"window_ps": 20`, `"window_ps": 0.66`).contains("reaches zero")
}

test "says where a mistake is" {
  expect complaint(`"length_m": 4`, `"length_m": 0`)
    == "parts[1].length_m: must be a number above 0"
  expect complaint(`"length_m": 1`, `"length_m": -1`)
    == "parts[0].length_m: must be a number above 0"
  expect complaint("-22", `"NaN"`) == "parts[1].beta2_ps2_per_km: must be a finite number"
  expect complaint("0.2", "1") == "parts[3].fraction: must be above 0 and below 1"
  expect complaint("0.1", "0.8") == "parts[2]: depth and fixed_loss add up to more than 1"
  expect complaint("256", "300") == "samples: must be a power of two from 64 to 16777216"
  expect complaint("256", "64") == "none" and complaint("256", "32").starts_with("samples:")
  expect complaint("500", "100") == "settling: max_trips must be more than hold_trips"
  expect complaint("256", "8192").contains("the frequency window reaches zero")
}

test "a cavity has exactly one tap" {
  (tap, filter) = (`"tap", "fraction": 0.2`, `"filter", "bandwidth_nm": 12`)
  expect complaint(tap, filter) == "parts: must have exactly one tap"
  expect complaint(filter, tap) == "parts: must have exactly one tap"
}

test "a misspelled setting isn't ignored" {
  expect complaint("fixed_loss", "fixed_los").starts_with("parts[2].fixed_los:")
  expect complaint(`"gain_db"`, `"beta3": 1, "gain_db"`).starts_with("parts[0].beta3:")
}

// What's wrong once these filters have taken the last one's place.
fn filter_complaint(filters: [Str]) -> Text {
  complaint(`"bandwidth_nm": 12`, filters.join(`}, {"type": "filter", `))
}

test "a filter may be as narrow as the spacing of the samples, at its own color" {
  // The spacing is 0.4007 nm at 1550 nm, and 0.4216 nm at 1590 nm.
  (filter, fits) = each(
    (`"bandwidth_nm": 0.401`, true),
    (`"bandwidth_nm": 0.4`, false),
    (`"bandwidth_nm": 0.422, "center_nm": 1590`, true),
    (`"bandwidth_nm": 0.421, "center_nm": 1590`, false),
  )

  narrow = "the filter is narrower than the spacing of the frequency samples: raise window_ps"
  expect filter_complaint([filter]) == if fits { "none" } else { "parts[4]: {narrow}" }
}

test "a filter's center may be outside the window, if its band reaches a sample" {
  // The samples run from 1500.73 to 1603.04 nm.
  (center_nm, fits) = each((1499.7, false), (1499.8, true), (1604.0, true), (1604.1, false))
  outside = "the filter's band is outside the frequency window: check center_nm or raise samples"
  expect filter_complaint(["\"bandwidth_nm\": 2, \"center_nm\": {center_nm}"])
    == if fits { "none" } else { "parts[4]: {outside}" }
}

test "the first filter that doesn't fit is named, and narrowness comes first" {
  (good, outside) = (`"bandwidth_nm": 2`, `"bandwidth_nm": 2, "center_nm": 1030`)
  both = `"bandwidth_nm": 0.01, "center_nm": 1030`
  expect filter_complaint([good, outside, both]).starts_with("parts[5]: the filter's band")
  expect filter_complaint([both, outside]).starts_with("parts[4]: the filter is narrower")
}

test "a laser with gain at its filter's color is refused or keeps its light, on any grid" (
  width: Hundredths,
  offset: TenthsOfSamples,
  order: Order,
  seed: Int,
) {
  // The filter is up to four samples wide, and up to 48 from the middle of a window of 64. A trip
  // gains 10 dB, and the tap takes 3 dB.
  window_ps = each(10.0, 4000.0)
  center_nm = 299_792.458 / (299_792.458 / 1550.0 + F64(offset) / 10.0 / window_ps)
  bandwidth_nm = F64(width) / 100.0 / window_ps * center_nm * center_nm / 299_792.458
  laser = parse("""
    \{"wavelength_nm": 1550, "window_ps": {window_ps}, "samples": 64,
      "settling": \{"hold_trips": 10, "max_trips": 20}, "parts": [
      \{"type": "amplifier", "length_m": 0.1, "beta2_ps2_per_km": 0, "gamma_per_w_km": 0,
        "gain_db": 10, "saturation_pj": 1e9, "bandwidth_nm": 1e6},
      \{"type": "tap", "fraction": 0.5},
      \{"type": "filter", "bandwidth_nm": {bandwidth_nm}, "center_nm": {center_nm},
        "order": {order}}]}
    """) catch _ {
    // A filter that's over a sample wide and centered among the samples is never refused.
    expect width <= 100 or offset.abs() > 310
    return
  }

  expect run.simulate(laser, 1.0, seed).verdict != :collapsed
}
