#!/bin/sh
# Tests what the built program says of a soliton whose sidebands pass half of its spectrum's peak.
set -eu
. "$(dirname "$0")/helpers.sh"

cat > cavity.json <<'END'
{
  "wavelength_nm": 1550, "window_ps": 200, "samples": 2048, "noise": {"duration_ps": 3},
  "steps": {"max_length_m": 0.5, "max_phase_rad": 0.1},
  "settling": {"energy_tolerance": 0.001, "shape_tolerance": 0.001, "hold_trips": 50},
  "parts": [
    {"type": "amplifier", "length_m": 1, "beta2_ps2_per_km": -20, "gamma_per_w_km": 3,
      "gain_db": 8, "saturation_pj": 30, "bandwidth_nm": 40},
    {"type": "fiber", "length_m": 10, "beta2_ps2_per_km": -22, "gamma_per_w_km": 1.3},
    {"type": "tap", "fraction": 0.3},
    {"type": "absorber", "depth": 0.1, "saturation_w": 5, "recovery_ps": 0.5}
  ]
}
END

expect_output 0 "$PROGRAM" map cavity.json --from 0.9 --to 1.05 --points 2 --seeds 1 <<'END'
pump           seed  verdict    trips  details
0.9               1  stable       709  0.4927 ps, 36.97 pJ, 5.496 nm
1.05              1  stable       664  0.4374 ps, 44.3 pJ, 14.67 nm across separate peaks

Pumps that were stable from every seed: 0.9 to 1.05
END
