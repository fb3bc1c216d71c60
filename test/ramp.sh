#!/bin/sh
# Tests what the built program says of real lasers as their pumps are turned up and down.
set -eu
. "$(dirname "$0")/helpers.sh"

# A pulse that has formed survives at a pump where noise forms none.
expect_report soliton 2000 ramp --from 0.2 --to 0.6 --points 5 <<'END'
pump           way   start    verdict    trips  details
0.2            up    noise    collapsed     48
0.3            up    noise    invalid       97  time edge
0.4            up    noise    invalid      122  time edge
0.5            up    noise    stable       263  0.6476 ps, 10.23 pJ, 4.091 nm
0.6            up    carried  stable       173  0.4815 ps, 15.7 pJ, 6.069 nm
0.5            down  carried  stable       179  0.6476 ps, 10.23 pJ, 4.091 nm
0.4            down  carried  stable       600  1.696 ps, 3.603 pJ, 1.534 nm
0.3            down  carried  invalid      181  time edge
0.2            down  noise    collapsed     48

Stable on the way up: 0.5 to 0.6
Stable on the way down: 0.4 to 0.6

Limit between:
0.4            down  carried  stable       600  1.696 ps, 3.603 pJ, 1.534 nm
0.3            down  carried  invalid      181  time edge
END

# This ramp starts downward, and a pair merges into a pulse that then survives the way back.
expect_report soliton 600 ramp --from 1.2 --to 1 --points 3 <<'END'
pump           way   start    verdict    trips  details
1.2            down  noise    double       600  2 pulses, changing
1.1            down  carried  double       600  2 pulses, changing
1              down  carried  stable       279  0.342 ps, 31.57 pJ, 10.74 nm
1.1            up    carried  stable       174  0.3288 ps, 35.04 pJ, 11.57 nm
1.2            up    carried  stable       207  0.3185 ps, 38.43 pJ, 12.33 nm

Stable on the way up: 1 to 1.2
Stable on the way down: 1
END

# A try that's unsettled ends a limit, as any other does that isn't stable.
expect_report breather 400 ramp --from 0.9 --to 1 --points 2 --refine 3 <<'END'
pump           way   start    verdict    trips  details
0.9            up    noise    stable       133  0.3237 ps, 95.61 pJ, 12.31 nm
1              up    carried  breathing    400  peak swings 23.23% every 2.0 trips, split on 50 of 100 trips
0.9            down  carried  stable       122  0.3237 ps, 95.61 pJ, 12.31 nm

Stable on the way up: 0.9
Stable on the way down: 0.9

Limit between:
0.975          up    carried  stable       132  0.3093 ps, 110.2 pJ, 13.84 nm
0.9875         up    carried  unsettled    400
END

# Unsettled light is carried, and each step gets its whole hold and all of its trips.
expect_report soliton 150 ramp --from 1 --to 1.000001 --points 2 --seed 2 <<'END'
pump           way   start    verdict    trips  details
1              up    noise    unsettled    150
1.000001       up    carried  stable       139  0.342 ps, 31.57 pJ, 10.74 nm
1              down  carried  stable       139  0.342 ps, 31.57 pJ, 10.74 nm

Stable on the way up: 1.000001
Stable on the way down: 1 to 1.000001
END

# Limits come in the order met.
expect_report breather 300 ramp --from 0.6 --to 1 --points 3 --seed 2 --refine 2 <<'END'
pump           way   start    verdict    trips  details
0.6            up    noise    collapsed     55
0.8            up    noise    stable       145  0.3579 ps, 74.57 pJ, 10.05 nm
1              up    carried  breathing    300  peak swings 23.23% every 2.0 trips, split on 37 of 75 trips
0.8            down  carried  stable       118  0.3579 ps, 74.57 pJ, 10.05 nm
0.6            down  carried  collapsed     80

Stable on the way up: 0.8
Stable on the way down: 0.8

Limit between:
0.95           up    carried  stable       118  0.3135 ps, 105.4 pJ, 13.32 nm
1              up    carried  breathing    300  peak swings 23.23% every 2.0 trips, split on 37 of 75 trips

Limit between:
0.7            down  carried  stable       146  0.4572 ps, 46.21 pJ, 6.833 nm
0.65           down  carried  invalid      190  time edge
END

# The stable member of a limit may have started from noise.
expect_report breather 2000 ramp --from 0.7 --to 0.5 --points 2 --refine 1 --json <<'END'
{"steps":[{"way":"down","start":"noise","pump":0.7,"seed":1,"verdict":"stable","trips":281,"figures":{"duration_ps":0.45723072800292863,"energy_pj":46.2134761286811,"peak_w":93.22681950873435,"pedestal_share":0.0010734926056743515,"center_nm":1550,"bandwidth_nm":6.832948569111204,"bandwidth_thz":0.8526395200505434,"time_bandwidth_product":0.38985298847677763}},{"way":"down","start":"carried","pump":0.5,"seed":1,"verdict":"collapsed","trips":32},{"way":"up","start":"noise","pump":0.7,"seed":1,"verdict":"stable","trips":281,"figures":{"duration_ps":0.45723072800292863,"energy_pj":46.2134761286811,"peak_w":93.22681950873435,"pedestal_share":0.0010734926056743515,"center_nm":1550,"bandwidth_nm":6.832948569111204,"bandwidth_thz":0.8526395200505434,"time_bandwidth_product":0.38985298847677763}}],"limits":[{"stable":{"way":"down","start":"noise","pump":0.7,"seed":1,"verdict":"stable","trips":281,"figures":{"duration_ps":0.45723072800292863,"energy_pj":46.2134761286811,"peak_w":93.22681950873435,"pedestal_share":0.0010734926056743515,"center_nm":1550,"bandwidth_nm":6.832948569111204,"bandwidth_thz":0.8526395200505434,"time_bandwidth_product":0.38985298847677763}},"next":{"way":"down","start":"carried","pump":0.6,"seed":1,"verdict":"collapsed","trips":78}}]}
END

# With no stable step, there's nothing to refine.
expect_report soliton 2000 ramp --from 0 --to 0.3 --points 2 --seed 3 --refine 2 <<'END'
pump           way   start    verdict    trips  details
0              up    noise    collapsed     20
0.3            up    noise    invalid       44  time edge
0              down  noise    collapsed     20

Stable on the way up: none
Stable on the way down: none
END

# The most points, with two trips each around the smallest grid.
cat > cavity.json <<'END'
{
  "wavelength_nm": 1550, "window_ps": 20, "samples": 64,
  "settling": {"hold_trips": 1, "max_trips": 2},
  "parts": [{"type": "tap", "fraction": 0.000001}]
}
END

"$PROGRAM" ramp cavity.json --points 1000000 --refine 40 > out
test "$(grep -c ' carried ' out)" -eq 1999998
