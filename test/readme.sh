#!/bin/sh
# Checks that the examples in README.md are what the built program, $PROGRAM, prints.
set -eu
. "$(dirname "$0")/helpers.sh"

# Prints the README's first fenced block after the line that has this text.
block_after() {
  awk -v text="$1" '
    inside && /^```/ { exit }
    inside { print }
    found && /^```/ { inside = 1 }
    index($0, text) { found = 1 }
  ' "$top/README.md"
}

block_after 'This cellar file is' | expect_same "$top/examples/brie.txt" "the README's cellar file"
expect_exit 0 "$PROGRAM" "$top/examples/brie.txt"
block_after 'tmp/main examples/brie.txt' | expect_same out "the README's first report"

# This search of 390,625 choices should take a minute at most.
expect_exit 0 timeout 60 "$PROGRAM" "$top/examples/search.txt"
expect_line '"open", sold oldest-first, is best as: 0 2 2 2 4 1 4 4'
block_after 'tmp/main examples/search.txt' | expect_same out "the README's report of a search"
