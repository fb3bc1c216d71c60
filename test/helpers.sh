# What the scripts in this folder share. Each starts in an empty folder, with the built program's
# path in PROGRAM, and reads this file with `. "$(dirname "$0")/helpers.sh"`.

examples=$(dirname "$0")/../examples

# Says why the test has failed, and ends it.
fail() {
  echo "$*" >&2
  exit 1
}

# Runs a command, saves what it prints in the files out and err, and checks its exit code.
expect_exit() {
  expected_code=$1
  shift
  code=0
  "$@" > out 2> err || code=$?
  test "$code" = "$expected_code" ||
    fail "$*: expected exit code $expected_code, but got $code: $(cat err)"
}

# Does the same, and the command must also print just what's on standard input.
expect_output() {
  cat > expected
  expect_exit "$@"
  shift
  diff -u expected out || fail "$*: printed something else, as shown above"
}

# A file must contain some text.
expect_text() {
  grep -qF -- "$2" "$1" || fail "expected '$2' in $1, but got: $(cat "$1")"
}

# Writes cavity.json, which is the named example with one more section. An example's first line is
# its opening brace, so that's where the section goes.
example_with() {
  sed "1s/{/{$2,/" "$examples/$1.json" > cavity.json
}

# Takes an example's name, its max_trips, a command and any options. The command must succeed on
# that example, and print just what's on standard input.
expect_report() {
  example_with "$1" "\"settling\": {\"max_trips\": $2}"
  command=$3
  shift 3
  expect_output 0 "$PROGRAM" "$command" cavity.json "$@"
}
