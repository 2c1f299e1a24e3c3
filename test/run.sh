#!/bin/sh
# Tests the output and exit codes of the built program, $PROGRAM. It runs in an empty folder.
set -eu

# Runs a command, saves what it prints in the files out and err, and checks its exit code.
expect_exit() {
  expected_code=$1
  shift
  code=0
  "$@" > out 2> err || code=$?
  if [ "$code" != "$expected_code" ]; then
    echo "$*: expected exit code $expected_code, but got $code: $(cat err)"
    exit 1
  fi
}

expect_text() {
  grep -qF -- "$2" "$1" || { echo "expected '$2' in $1, but got: $(cat "$1")"; exit 1; }
}

printf 'length 6\nstiffness 1\npin at 0\npoint 10 at 6\n' > seesaw
expect_exit 1 "$PROGRAM" seesaw
expect_text err 'could swing freely from x = 0 to 6'

{ cat seesaw; echo 'roller at 4'; } > overhang
expect_exit 0 "$PROGRAM" overhang
expect_text out 'A at x = 0  5 down'
expect_text out 'B at x = 4  15 up'

expect_exit 2 "$PROGRAM" missing
expect_text err 'no such file or folder'

expect_exit 0 "$PROGRAM" --help
expect_text out usage

# Output that can't be written exits with 3.
to_full_disk() { "$PROGRAM" "$@" > /dev/full; }
for arguments in overhang --help; do
  expect_exit 3 to_full_disk "$arguments"
  expect_text err 'the output is incomplete'
done
