#!/bin/sh
# Tests the output and exit codes of the built program, $PROGRAM. It runs in an empty folder.
set -eu

# Runs a command, saves what it prints in the files out and err, and checks its exit code.
expect_exit() {
  expected_code=$1
  shift
  code=0
  "$@" > out 2> err || code=$?
  if [ "$code" != "$expected_code" ]; then
    echo "$*: expected exit code $expected_code, but got $code: $(cat err)"
    exit 1
  fi
}

expect_text() {
  grep -qF -- "$2" "$1" || { echo "expected '$2' in $1, but got: $(cat "$1")"; exit 1; }
}

examples=$(dirname "$0")/../examples

expect_exit 0 "$PROGRAM" run "$examples/soliton.json"
expect_text out 'stable on round trip'

expect_exit 0 "$PROGRAM" run "$examples/soliton.json" --pump 1.5
expect_text out 'double on round trip'

expect_exit 1 "$PROGRAM" run "$examples/soliton.json" --pump 0.35
expect_text out 'edge of the time window'

expect_exit 0 "$PROGRAM" run "$examples/normal-dispersion.json"
expect_text out 'stable on round trip'

expect_exit 0 "$PROGRAM" run "$examples/breather.json"
expect_text out 'breathing on round trip'
expect_text out 'about every 2.0 trips'

expect_exit 2 "$PROGRAM" run missing
expect_text err 'no such file or folder'

expect_exit 0 "$PROGRAM" --help
expect_text out usage

to_full_disk() { "$PROGRAM" "$@" > /dev/full; }

expect_exit 3 to_full_disk --help
expect_exit 3 to_full_disk run --help

# Light that grows from under one photon to the edge of the time window is invalid.
sed '1s/{/{"noise": {"energy_pj": 1e-20},/' "$examples/soliton.json" > faint.json
expect_exit 1 "$PROGRAM" run faint.json --pump 0.4
diff -u - out <<'END'
invalid on round trip 102
Light reached the edge of the time window. Raise window_ps and samples together.
If light fills any window, the cavity isn't forming a pulse.
END
