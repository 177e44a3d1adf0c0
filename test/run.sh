#!/bin/sh
# Tests the output and exit codes of the built program, $PROGRAM. It runs in an empty folder.
set -eu

# Runs a command, saves what it prints in the files out and err, and checks its exit code.
expect_exit() {
  expected_code=$1
  shift
  code=0
  "$@" > out 2> err || code=$?
  if [ "$code" != "$expected_code" ]; then
    echo "$*: expected exit code $expected_code, but got $code: $(cat err)"
    exit 1
  fi
}

expect_text() {
  grep -qF -- "$2" "$1" || { echo "expected '$2' in $1, but got: $(cat "$1")"; exit 1; }
}

example="$(dirname "$0")/../examples/beth-shalom.room"

expect_exit 0 "$PROGRAM" check "$example"
expect_text out 'The room is closed'

grep -v '^wall ark' "$example" | grep -v '^curtain' > open.room
expect_exit 1 "$PROGRAM" check open.room
expect_text err 'the room has a gap'

expect_exit 2 "$PROGRAM" check missing
expect_text err 'no such file or folder'

expect_exit 0 "$PROGRAM" --help
expect_text out usage
expect_text out --carry
expect_exit 0 "$PROGRAM" compare --help
expect_text out '--carry N'

# The same seed gives the same report, on one core or on many.
expect_exit 0 "$PROGRAM" listen "$example" --rays 10000
mv out first
if command -v taskset > /dev/null; then
  core=$(taskset -cp $$ | sed 's/.*: *//; s/[-,].*//')
  expect_exit 0 taskset -c "$core" "$PROGRAM" listen "$example" --rays 10000
else
  expect_exit 0 "$PROGRAM" listen "$example" --rays 10000
fi
diff first out
