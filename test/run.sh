#!/bin/sh
# Tests the output and exit codes of the built program, $PROGRAM. It runs in an empty folder.
set -eu

# Runs a command, saves what it prints in the files out and err, and checks its exit code.
expect_exit() {
  expected_code=$1
  shift
  code=0
  "$@" > out 2> err || code=$?
  if [ "$code" != "$expected_code" ]; then
    echo "$*: expected exit code $expected_code, but got $code: $(cat err)"
    exit 1
  fi
}

expect_text() {
  grep -qF -- "$2" "$1" || { echo "expected '$2' in $1, but got: $(cat "$1")"; exit 1; }
}

# Credits follow the provider's own scale, so they're left to src/main.tests and large.py. They're the
# last figure of a line under Credit, and the last three of a line in the comparison.
without_credits() {
  sed -E -e '/^  Credit$/,/^$/s/ +[-+0-9,]+$//' -e '/^Subscriber /,$s/( +[-+0-9,]+){3}$//' "$1"
}

sample="$(dirname "$0")/../sample"

expect_exit 0 "$PROGRAM" "$sample" 2026-11
without_credits "$(dirname "$0")/sample.out" > expected
without_credits out | diff expected -

expect_exit 2 "$PROGRAM" missing 2026-11
expect_text err 'no such file or folder'

if [ -c /dev/full ]; then
  expect_exit 3 sh -c '"$PROGRAM" "$1" 2026-11 > /dev/full' sh "$sample"
  expect_text err 'the output is incomplete'
fi

expect_exit 0 "$PROGRAM" --help
expect_text out usage
