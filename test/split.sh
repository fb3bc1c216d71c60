#!/bin/sh
# Tests what the built program says of real lasers whose light splits and merges.
set -eu
. "$(dirname "$0")/helpers.sh"

# The light is in several pulses on 499 of the last 500 trips.
expect_report soliton 2000 run --pump 1.8 --seed 1 <<'END'
multiple on round trip 2000
1 to 8 pulses, which were still changing when the trips ran out.

Power on the last trip, peaking at 83.62, 1.719, 85.76 W
                   ▁▆▃                   ██▂
                   ███▆                  ███
                  ▇████                 ▆███▂
                  ██████▁              ▁█████
                 ▄███████              ██████▇
                ▂████████▁             ███████▂
               ▁██████████▃           ▆████████▄
            ▁▂▅████████████▂▁▁▁▁ ▁▃▄▆▇██████████▆▃▁▁
┬───────────────────────────────┬───────────────────────────────┬
-1.815 ps                   0.067 ps                     1.949 ps

Spectrum
                       ▃██▁
                       ████
                      ▄████       ▁▃▃
                      █████▇      ███▅
                     ███████▂    ▆████▆
            ▂▃▃▁     ████████    ██████▂
          ▂█████▃   ▆████████   ████████
 ▁▁▁▁▁ ▁▃▆███████▄▁▃██████████▂▇█████████▃ ▂▅▆▇▇▇▅▃▂    ▁▁▁▁▁▁
┬───────────────────────────────┬───────────────────────────────┬
1535.53 nm                 1552.10 nm                  1569.04 nm
END

# It's mostly split, and also passes the test for breathing.
expect_report breather 320 map --from 0 --to 1.6 --points 2 --seeds 1 <<'END'
pump           seed  verdict    trips  details
0                 1  collapsed      7
1.6               1  multiple     320  1 to 6 pulses, changing

Pumps that were stable from every seed: none
END

# It's split on 94 of 125 trips, which is just over three quarters.
expect_report breather 500 map --from 0 --to 1.6 --points 2 --seeds 1 <<'END'
pump           seed  verdict    trips  details
0                 1  collapsed      7
1.6               1  multiple     500  1 to 6 pulses, changing

Pumps that were stable from every seed: none
END

# It's never in more than two pulses.
expect_report breather 308 map --from 0 --to 1.65 --points 2 --seeds 1 <<'END'
pump           seed  verdict    trips  details
0                 1  collapsed      7
1.65              1  double       308  1 to 2 pulses, changing

Pumps that were stable from every seed: none
END

# A pulse that breathes has side lobes on every other trip.
expect_report breather 2000 run --pump 1 --seed 1 <<'END'
breathing on round trip 2000
The energy swings by 1.31% and the peak power by 23.23%, about every 2.0 trips.
It was split on 250 of the last 500 trips, into at most 3 pulses.

Power on the last trip, peaking at 5.064, 346.3, 5.064 W
                               ▄█▄
                              ▃███▃
                              █████
                             ▇█████▇
                            ▄███████▄
                           ▃█████████▃
                          ▅███████████▅
    ▁▁▁▁▁▁▁▁▁▁▁▁    ▁▁▂▃▅███████████████▅▃▂▁▁    ▁▁▁▁▁▁▁▁▁▁▁▁
┬───────────────────────────────┬───────────────────────────────┬
-1.222 ps                   0.000 ps                     1.222 ps

Spectrum
                             ▁▅███▅▁
                            ▃███████▃
                          ▂▆█████████▆▂
                      ▁▃▅▇█████████████▇▅▃▁
                   ▁▄▇█████████████████████▇▄▁
                 ▂▆███████████████████████████▆▂
               ▃▇███████████████████████████████▇▃
  ▁▁▁▁▁▁▁▁▁  ▂▇███████████████████████████████████▇▂  ▁▁▁▁▁▁▁▁▁
┬───────────────────────────────┬───────────────────────────────┬
1529.80 nm                 1550.00 nm                  1570.74 nm
END

# Exactly three quarters of the trips are split, which isn't enough for several pulses.
expect_report breather 496 map --from 0 --to 1.6 --points 2 --seeds 1 --json <<'END'
[{"pump":0,"seed":1,"verdict":"collapsed","trips":7},{"pump":1.6,"seed":1,"verdict":"unsettled","trips":496,"split":{"trips":93,"of":124,"most":6}}]
END

# The light is mostly split, but has just merged into one pulse.
expect_report soliton 116 run --pump 1.25 --seed 6 <<'END'
unsettled on round trip 116
The light was still changing when the trips ran out. More may settle it.
It was split on 26 of the last 29 trips, into at most 2 pulses.

Power on the last trip, peaking at 104 W
                                                ▇█
                                                ██
                                                ██
                                               ▅██▇
                                               ████
                                               ████
                                              ▅████▆
                                       ▁▁▁▁▁▂▄██████▄▁▁▁▁▁
┬───────────────────────────────┬───────────────────────────────┬
-5.303 ps                   -1.711 ps                    1.881 ps

Spectrum
                                █▄
                                ██
                             ▅█ ██
                             ██ ██ ▃▃
                           ▅▆██ ██ ██▄
                       ▃▅▇█████▇██▅████▇▅▃
                  ▁▃▄▆█████████████████████▆▄▃▁
           ▁▂▃▄▅▇███████████████████████████████▆▅▄▃▂▁
┬───────────────────────────────┬───────────────────────────────┬
1530.00 nm                 1550.00 nm                  1570.53 nm
END

# The oscillation goes on at the weaker pump, and has stopped at the stronger.
expect_report breather 720 map --from 1 --to 1.2 --points 2 --seeds 1 <<'END'
pump           seed  verdict    trips  details
1                 1  breathing    720  peak swings 23.23% every 2.0 trips, split on 90 of 180 trips
1.2               1  unsettled    720  split on 97 of 180 trips

Pumps that were stable from every seed: none
END
