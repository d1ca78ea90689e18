#!/bin/sh
# Tests the output and exit codes of the built program, $PROGRAM. It runs in an empty folder.
set -eu

# Runs a command, saves what it prints in the files out and err, and checks its exit code.
expect_exit() {
  expected_code=$1
  shift
  code=0
  "$@" > out 2> err || code=$?
  if [ "$code" != "$expected_code" ]; then
    echo "$*: expected exit code $expected_code, but got $code: $(cat err)"
    exit 1
  fi
}

expect_text() {
  grep -qF -- "$2" "$1" || { echo "expected '$2' in $1, but got: $(cat "$1")"; exit 1; }
}

example=$(dirname "$0")/../examples/camembert.txt
expect_exit 0 "$PROGRAM" "$example"
expect_text out 'Recommended: "for Easter", sold oldest-first.'

# The first report in the README is the one that's printed. search.sh checks the other.
sed '/^## Searching/,$d' "$(dirname "$0")/../README.md" | sed -n '/^```text$/,/^```$/p' |
  grep -v '^```' | diff - out

if [ -w /dev/full ]; then
  expect_exit 3 sh -c '"$PROGRAM" "$1" > /dev/full' sh "$example"
  expect_text err 'the output is incomplete'
fi

sed 's/limit: 25%/limit: 0%/' "$example" > strict
expect_exit 1 "$PROGRAM" - < strict
expect_text out 'No schedule meets the limit.'

expect_exit 2 "$PROGRAM" missing
expect_text err 'no such file or folder'

expect_exit 0 "$PROGRAM" --help
expect_text out usage
