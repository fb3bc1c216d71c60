#!/bin/sh
# Sends the largest grid around a short cavity twice, in a run and in each step of a ramp.
set -eu

cat > largest.json <<'END'
{
  "wavelength_nm": 1550, "window_ps": 655360, "samples": 16777216,
  "settling": {"hold_trips": 1, "max_trips": 2},
  "parts": [
    {"type": "fiber", "length_m": 0.1, "beta2_ps2_per_km": -22, "gamma_per_w_km": 1.3},
    {"type": "tap", "fraction": 0.2}
  ]
}
END

"$PROGRAM" run largest.json > out
grep -qx 'unsettled on round trip 2' out

# The noise has some hundred thousand peaks, and the report still fits on a screen.
test "$(wc -c < out)" -lt 5000

"$PROGRAM" ramp largest.json --points 2 > out
test "$(grep -c ' carried  unsettled      2$' out)" -eq 2
