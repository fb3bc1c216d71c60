#!/bin/sh
# Tests what the built program says of real lasers whose light splits and merges.
set -eu

examples=$(dirname "$0")/../examples

# Runs a command on an example with the given max_trips. It must print what's on standard input.
expect_output() {
  sed "1s/{/{\"settling\": {\"max_trips\": $2},/" "$examples/$1.json" > cavity.json
  command=$3
  shift 3
  "$PROGRAM" "$command" cavity.json "$@" > out
  diff -u - out
}

# The light is in several pulses on 499 of the last 500 trips.
expect_output soliton 2000 run --pump 1.8 --seed 1 <<'END'
multiple on round trip 2000
1 to 8 pulses, which were still changing when the trips ran out.

Power on the last trip, peaking at 83.62, 1.719, 85.76 W
                   ▁▆▃                   ██▂
                   ███▆                  ███
                  ▇████                 ▆███▂
                  ██████▁              ▁█████
                 ▄███████              ██████▇
                ▂████████▁             ███████▂
               ▁██████████▃           ▆████████▄
            ▁▂▅████████████▂▁▁▁▁ ▁▃▄▆▇██████████▆▃▁▁
┬───────────────────────────────┬───────────────────────────────┬
-1.815 ps                   0.067 ps                     1.949 ps

Spectrum
                       ▃██▁
                       ████
                      ▄████       ▁▃▃
                      █████▇      ███▅
                     ███████▂    ▆████▆
            ▂▃▃▁     ████████    ██████▂
          ▂█████▃   ▆████████   ████████
 ▁▁▁▁▁ ▁▃▆███████▄▁▃██████████▂▇█████████▃ ▂▅▆▇▇▇▅▃▂    ▁▁▁▁▁▁
┬───────────────────────────────┬───────────────────────────────┬
1535.53 nm                 1552.10 nm                  1569.04 nm
END

# It's mostly split, and also passes the test for breathing.
expect_output breather 320 map --from 0 --to 1.6 --points 2 --seeds 1 <<'END'
pump           seed  verdict    trips  details
0                 1  collapsed      7
1.6               1  multiple     320  1 to 6 pulses, changing

Pumps that were stable from every seed: none
END

# It's split on 94 of 125 trips, which is just over three quarters.
expect_output breather 500 map --from 0 --to 1.6 --points 2 --seeds 1 <<'END'
pump           seed  verdict    trips  details
0                 1  collapsed      7
1.6               1  multiple     500  1 to 6 pulses, changing

Pumps that were stable from every seed: none
END

# It's never in more than two pulses.
expect_output breather 308 map --from 0 --to 1.65 --points 2 --seeds 1 <<'END'
pump           seed  verdict    trips  details
0                 1  collapsed      7
1.65              1  double       308  1 to 2 pulses, changing

Pumps that were stable from every seed: none
END
