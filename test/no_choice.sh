#!/bin/sh
# Gives the built program, $PROGRAM, searches in which no choice meets the limit. Each should take
# about as long as its top choice does.
set -eu

grep -v '^schedule' "$(dirname "$0")/../examples/camembert.txt" > camembert
grep -v '^ready' camembert > bare

# expect_top CELLAR RULE RANGES SECONDS expects the same outcome as the top has, as a plain schedule.
expect_top() {
  top=$(echo "$3" | sed 's/[0-9]*-//g')
  { cat "$1"; echo "rules: $2"; echo "schedule a: $top"; } > plain
  { cat "$1"; echo "rules: $2"; echo "schedule a: $3"; } > search
  expected_code=0 code=0
  "$PROGRAM" plain > expected 2>&1 || expected_code=$?
  timeout "$4" "$PROGRAM" search > out 2>&1 || code=$?

  verdict="\"a\", sold $2, misses the limit even as: $top"
  if [ "$code" != "$expected_code" ] || { [ "$code" != 4 ] && ! grep -qxF "$verdict" out; } ||
    [ "$(grep -vxF "$verdict" out | cat -s)" != "$(cat expected)" ]; then
    echo "$1, $2, $3: expected exit code $expected_code, but got $code: $(cat out)"
    exit 1
  fi
}

expect_top bare oldest-first '0-5 0-5 0-5 0-5 0-5 0-5 0-5' 8
tr -s ' ' < out | grep -qxF 'a oldest-first 39 20.43 13.35 5.22 >99.99% 0.67 47.21% missed'
expect_top bare oldest-first '0-12 0-12 0-12 0-12 0-12' 60
