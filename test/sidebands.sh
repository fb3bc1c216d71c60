#!/bin/sh
# Tests what the built program says of real lasers whose spectra have separate peaks.
set -eu
. "$(dirname "$0")/helpers.sh"

# This soliton's sidebands pass half of its spectrum's peak at the stronger pump.
cat > cavity.json <<'END'
{
  "wavelength_nm": 1550, "window_ps": 200, "samples": 2048, "noise": {"duration_ps": 3},
  "steps": {"max_length_m": 0.5, "max_phase_rad": 0.1},
  "settling": {"energy_tolerance": 0.001, "shape_tolerance": 0.001, "hold_trips": 50},
  "parts": [
    {"type": "amplifier", "length_m": 1, "beta2_ps2_per_km": -20, "gamma_per_w_km": 3,
      "gain_db": 8, "saturation_pj": 30, "bandwidth_nm": 40},
    {"type": "fiber", "length_m": 10, "beta2_ps2_per_km": -22, "gamma_per_w_km": 1.3},
    {"type": "tap", "fraction": 0.3},
    {"type": "absorber", "depth": 0.1, "saturation_w": 5, "recovery_ps": 0.5}
  ]
}
END

expect_output 0 "$PROGRAM" map cavity.json --from 0.9 --to 1.05 --points 2 --seeds 1 <<'END'
pump           seed  verdict    trips  details
0.9               1  stable       709  0.4927 ps, 36.97 pJ, 5.496 nm
1.05              1  stable       664  0.4374 ps, 44.3 pJ, 14.67 nm across separate peaks

Pumps that were stable from every seed: 0.9 to 1.05
END

# This spectrum has two horns, and the bandwidth takes in both.
cat > cavity.json <<'END'
{
  "wavelength_nm": 1550, "window_ps": 24, "samples": 512,
  "parts": [
    {"type": "tap", "fraction": 0.13},
    {"type": "fiber", "length_m": 2.299, "beta2_ps2_per_km": 23, "gamma_per_w_km": 1.2,
      "loss_db_per_km": 21.101},
    {"type": "filter", "bandwidth_nm": 12.278, "order": 2, "center_nm": 1550},
    {"type": "amplifier", "length_m": 0.792, "beta2_ps2_per_km": -8.405, "gamma_per_w_km": 1.91,
      "beta3_ps3_per_km": -0.478, "loss_db_per_km": 1.104, "gain_db": 14.461,
      "saturation_pj": 48.253, "bandwidth_nm": 46.385},
    {"type": "absorber", "depth": 0.393, "saturation_w": 45.023, "fixed_loss": 0.092,
      "recovery_ps": 0.214}
  ]
}
END

expect_output 0 "$PROGRAM" run cavity.json --pump 1.7 <<'END'
stable on round trip 340
One pulse, whose shape and energy held for 100 trips.

duration        0.9794 ps
energy          52.87 pJ
peak power      36.45 W
pedestal        2.45% of the energy
center          1549.96 nm
bandwidth       12.49 nm (1.559 THz) across separate peaks
time-bandwidth  1.527

Power on the last trip, peaking at 36.43 W
                              ▃█▇▁
                             ▃████▁
                            ▃██████
                           ▄████████▂
                       ▂▄▆███████████▆▃▁
                     ▂▅█████████████████▇▄▂
                 ▁▃▅▇██████████████████████▇▅▃
      ▁▁▁▁▂▂▃▃▄▅▇██████████████████████████████▇▆▅▄▃▃▂▂▁▁▁▁
┬───────────────────────────────┬───────────────────────────────┬
-3.148 ps                   0.056 ps                     3.260 ps

Spectrum
            ▃▇█▆▂                               ▃▅▅▂
           ▇█████▆▁                          ▁▆█████▅
          ▃████████▇▂                      ▂▅████████▅
          ███████████▅▂                 ▁▄▆███████████▇
         ▇█████████████▇▅▄▂         ▁▂▄▆███████████████▃
        ▅███████████████████▇▆▆▆▆▆▇█████████████████████▁
      ▂▅█████████████████████████████████████████████████▃
  ▁▁▂▅████████████████████████████████████████████████████▆▄▂▁▁
┬───────────────────────────────┬───────────────────────────────┬
1541.25 nm                 1550.05 nm                  1558.95 nm
END
