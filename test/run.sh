#!/bin/sh
# Tests the output and exit codes of the built program, $PROGRAM. It runs in an empty folder.
set -eu
. "$(dirname "$0")/helpers.sh"

expect_exit 0 "$PROGRAM" run "$examples/soliton.json"
expect_text out 'stable on round trip'

expect_exit 0 "$PROGRAM" run "$examples/soliton.json" --pump 1.5
expect_text out 'double on round trip'

expect_exit 1 "$PROGRAM" run "$examples/soliton.json" --pump 0.35
expect_text out 'edge of the time window'

expect_exit 0 "$PROGRAM" run "$examples/normal-dispersion.json"
expect_text out 'stable on round trip'

expect_exit 0 "$PROGRAM" run "$examples/breather.json"
expect_text out 'breathing on round trip'
expect_text out 'about every 2.0 trips'

expect_exit 2 "$PROGRAM" run missing
expect_text err 'no such file or folder'

expect_exit 0 "$PROGRAM" --help
expect_text out usage

to_full_disk() { "$PROGRAM" "$@" > /dev/full; }

expect_exit 3 to_full_disk --help
expect_exit 3 to_full_disk run --help

# Light that grows from under one photon to the edge of the time window is invalid.
example_with soliton '"noise": {"energy_pj": 1e-20}'
expect_output 1 "$PROGRAM" run cavity.json --pump 0.4 <<'END'
invalid on round trip 102
Light reached the edge of the time window. Raise window_ps and samples together.
If light fills any window, the cavity isn't forming a pulse.
END
