#!/bin/sh
# Tests the output and exit codes of the built program, $PROGRAM. It runs in an empty folder.
set -eu

# Runs a command, saves what it prints in the files out and err, and checks its exit code.
expect_exit() {
  expected_code=$1
  shift
  code=0
  "$@" > out 2> err || code=$?
  if [ "$code" != "$expected_code" ]; then
    echo "$*: expected exit code $expected_code, but got $code: $(cat err)"
    exit 1
  fi
}

expect_text() {
  grep -qF -- "$2" "$1" || { echo "expected '$2' in $1, but got: $(cat "$1")"; exit 1; }
}

printf '%s\n' 'home Hawks' 23 11 4 1 2 'visitors Owls' 23 5 6 7 8 > rosters

{ cat rosters; echo 'q1 jh 23m3 r11 11+2a4'; } > game
expect_exit 0 "$PROGRAM" game
expect_text out '#11 makes a two, assisted by #4'

{ cat rosters; echo 'q1 jh 23m3 r23'; } > ambiguous
expect_exit 1 "$PROGRAM" < ambiguous
expect_text err 'write rh23 for Hawks or rv23 for Owls'

printf 'home \377\n' > binary
expect_exit 1 "$PROGRAM" binary
expect_text err "isn't UTF-8"

expect_exit 2 "$PROGRAM" missing
expect_text err 'no such file or folder'

expect_exit 0 "$PROGRAM" --help
expect_text out usage
