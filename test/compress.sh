#!/bin/sh
# Tests what the built program says of real lasers' pulses after a compressor.
set -eu
. "$(dirname "$0")/helpers.sh"

# Runs a cavity with a GDD and any other options. The report must be the one without a compressor,
# with what's on standard input after its figures.
expect_added() {
  cavity=$1
  gdd=$2
  shift 2
  cat > added
  expect_exit 0 "$PROGRAM" run "$cavity" "$@"
  sed '/^time-bandwidth/r added' out > combined
  expect_output 0 "$PROGRAM" run "$cavity" "$@" --compress "$gdd" < combined
}

# Negative dispersion undoes the chirp of normal dispersion, and positive adds to it.
expect_added "$examples/normal-dispersion.json" -0.25 <<'END'

After the compressor
dispersion      -0.25 ps2
duration        0.3001 ps
peak power      3022 W
pedestal        6.96% of the energy
END

expect_added "$examples/normal-dispersion.json" 0.1 <<'END'

After the compressor
dispersion      0.1 ps2
duration        5.813 ps
peak power      182.1 W
pedestal        0.00% of the energy
END

# The pedestal is the same, wherever the samples fall.
for samples in 1024 2048; do
  sed "s/2048/$samples/" "$examples/normal-dispersion.json" > resampled.json
  expect_added resampled.json -0.28 <<'END'

After the compressor
dispersion      -0.28 ps2
duration        0.2889 ps
peak power      2770 W
pedestal        4.78% of the energy
END
done

# A soliton has little chirp to undo.
expect_added "$examples/soliton.json" 0 <<'END'

After the compressor
dispersion      0 ps2
duration        0.342 ps
peak power      82.22 W
pedestal        1.48% of the energy
END

expect_added "$examples/soliton.json" -0.02 --pump 0.8 --seed 2 <<'END'

After the compressor
dispersion      -0.02 ps2
duration        0.4753 ps
peak power      47.68 W
pedestal        0.46% of the energy
END

# This pulse is lopsided and off the cavity's wavelength, so it drifts in the compressor.
cat > lopsided.json <<'END'
{
  "wavelength_nm": 1030, "window_ps": 24, "samples": 512,
  "parts": [
    {"type": "amplifier", "length_m": 1.048, "beta2_ps2_per_km": 13.226, "gamma_per_w_km": 1.559,
      "beta3_ps3_per_km": 0.199, "gain_db": 15.809, "saturation_pj": 38.117,
      "bandwidth_nm": 14.824338772112384},
    {"type": "filter", "bandwidth_nm": 4.9602870759625395, "center_nm": 1028.324},
    {"type": "absorber", "depth": 0.353, "saturation_w": 35.285, "fixed_loss": 0.073,
      "recovery_ps": 0.879},
    {"type": "tap", "fraction": 0.128},
    {"type": "fiber", "length_m": 1.76, "beta2_ps2_per_km": 23, "gamma_per_w_km": 1.081,
      "beta3_ps3_per_km": 0.308, "loss_db_per_km": 80.902}
  ]
}
END

expect_added lopsided.json -0.3 <<'END'

After the compressor
dispersion      -0.3 ps2
duration        0.8838 ps
peak power      26.82 W
pedestal        0.68% of the energy
END

# Two pulses, and light that has died, aren't compressed.
expect_added "$examples/soliton.json" -0.02 --pump 1.5 < /dev/null
expect_added "$examples/soliton.json" -0.02 --pump 0 < /dev/null

# A GDD in fs2, or one that's only a little too large, isn't the cavity's fault.
for gdd in -250000 1e15; do
  expect_output 1 "$PROGRAM" run "$examples/normal-dispersion.json" --compress "$gdd" <<'END'
invalid on round trip 160
The pulse was stable at the tap, but the run became invalid in the compressor.
Check that the GDD is in ps2, or raise window_ps and samples together.
END
  expect_text err compressor
done

expect_output 1 "$PROGRAM" run "$examples/normal-dispersion.json" --compress 3 --json <<'END'
{"pump":1,"seed":1,"verdict":"invalid","trips":160,"reason":"time_edge","in_compressor":true}
END
expect_text err compressor
