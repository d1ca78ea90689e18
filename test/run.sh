#!/bin/sh
# Tests the output and exit codes of the built program, $PROGRAM. It runs in an empty folder.
set -eu
. "$(dirname "$0")/helpers.sh"

example=$top/examples/camembert.txt
expect_exit 0 "$PROGRAM" "$example"
expect_text out 'Recommended: "for Easter", sold oldest-first.'

if [ -w /dev/full ]; then
  expect_exit 3 sh -c '"$PROGRAM" "$1" > /dev/full' sh "$example"
  expect_text err 'the output is incomplete'
fi

sed 's/limit: 25%/limit: 0%/' "$example" > strict
expect_exit 1 "$PROGRAM" - < strict
expect_text out 'No schedule meets the limit.'

expect_exit 2 "$PROGRAM" missing
expect_text err 'no such file or folder'

expect_exit 0 "$PROGRAM" --help
expect_text out usage
