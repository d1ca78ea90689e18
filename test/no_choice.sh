#!/bin/sh
# Gives the built program, $PROGRAM, searches in which no choice meets the limit. Each should take
# about as long as its top choice does.
set -eu
. "$(dirname "$0")/helpers.sh"

camembert > camembert
grep -v '^ready' camembert > bare

# expect_top CELLAR RULE RANGES SECONDS expects the same outcome as the top has, as a plain schedule.
expect_top() {
  top=$(echo "$3" | sed 's/[0-9]*-//g')
  { cat "$1"; echo "rules: $2"; echo "schedule a: $top"; } > plain
  { cat "$1"; echo "rules: $2"; echo "schedule a: $3"; } > search
  expected_code=0 code=0
  "$PROGRAM" plain > expected 2>&1 || expected_code=$?
  timeout "$4" "$PROGRAM" search > out 2>&1 || code=$?

  verdict="\"a\", sold $2, misses the limit even as: $top"
  if [ "$code" != "$expected_code" ] || { [ "$code" != 4 ] && ! grep -qxF "$verdict" out; } ||
    [ "$(grep -vxF "$verdict" out | cat -s)" != "$(cat expected)" ]; then
    fail "$1, $2, $3: expected exit code $expected_code, but got $code: $(cat out)"
  fi
}

expect_top bare oldest-first '0-5 0-5 0-5 0-5 0-5 0-5 0-5' 8
expect_row 'a oldest-first 39 20.43 13.35 5.22 >99.99% 0.67 47.21% missed'
expect_top bare oldest-first '0-12 0-12 0-12 0-12 0-12' 60

# Each way of missing the limit: before any new wheel is ready, after the last has gone, in a rush
# that the ranges are too small for, and by any chance at all. Each top takes under a second.
sed 's/3 at 1\/3, 4 at 1\/3, 5 at 1\/3/45 at 100%/' camembert > rush
sed 's/limit: 25%/limit: 0%/' camembert > strict
for rule in oldest-first freshest-first 'oldest-first above 4'; do
  expect_top bare "$rule" '0-6 0-6 0-6 0-6 0-6 0-6 0-6' 20
  expect_top camembert "$rule" '0-14 0-14 0-9' 20
  expect_top rush "$rule" '0-6 0-6 0-6 0-6 0-6 0-6 0-6' 20
  expect_top strict "$rule" '0-6 0-6 0-6 0-6 0-6 0-6 0-6, repeated' 20

  # Here the top is too large, so the search is refused as soon as that is.
  expect_top bare "$rule" '0-60000 0-15' 20
  expect_top camembert "$rule" '0-60000 0-15' 20
  expect_top strict "$rule" '0-60000 0-15, repeated' 20
done

# This top fits in the room, but not in a share of it beside three other searches.
{ cat rush; seq -f 'schedule other %.0f: 0-1' 3; } > shared
expect_top shared oldest-first '2 2 0-12 0-12 0-12 0-12 0-12' 60
