#!/bin/sh
# Sends a stable pulse on the largest grid through the compressor. It takes over a minute, so the
# gate doesn't run it. Run it by hand in an empty folder, with the built program's path in PROGRAM.
set -eu

# A burst of noise this brief is one pulse, and it holds in a cavity that only dims it.
cat > largest.json <<'END'
{
  "wavelength_nm": 1550, "window_ps": 655360, "samples": 16777216,
  "noise": {"duration_ps": 0.3, "bandwidth_nm": 3},
  "settling": {"hold_trips": 1, "max_trips": 2, "energy_tolerance": 0.5},
  "parts": [{"type": "tap", "fraction": 0.2}]
}
END

"$PROGRAM" run largest.json --compress -0.5 > out
grep -qx 'stable on round trip 2' out
grep -A2 -x 'After the compressor' out | grep -qx 'duration        4.489 ps'
