#!/bin/sh
# Runs the built program, $PROGRAM, on the README's search and on the largest that's allowed.
set -eu

top=$(dirname "$0")/..

# Its 390,625 choices should take a minute at most, and the report is the one in the README.
timeout 60 "$PROGRAM" "$top/examples/search.txt" > out
grep -qxF '"open", sold oldest-first, is best as: 0 2 2 2 4 1 4 4' out
sed -n '/^## Searching/,$p' "$top/README.md" | sed -n '/^```text$/,/^```$/p' | grep -v '^```' |
  diff - out

# There are a million choices, and the 55,252 that bring in 27 wheels tie on every figure.
"$PROGRAM" - > out <<END
season: 6 weeks
window: 7 weeks
shortage limit: 0%
ripening at age 0: 100%
orders: 0 at 100%
orders in week 6: 27 at 100%
schedule million: 0-9 0-9 0-9 0-9 0-9 0-9
END
grep -qxF '"million", sold freshest-first, is best as: 0 0 0 9 9 9' out

# These ranges go far past what could be followed, and their small counts rule out the rest.
{
  grep -v '^schedule' "$top/examples/camembert.txt"
  echo 'rules: oldest-first above 4, oldest-first above 65535'
  echo 'schedule standing: 1-60000, repeated'
  echo 'schedule too late: 2 2 2 3 3 3 2 2 0 0-60000'
} | timeout 60 "$PROGRAM" - > out
grep -qxF '"standing", sold oldest-first above 4, is best as: 3, repeated' out
grep -qxF '"standing", sold oldest-first above 65535, is best as: 4, repeated' out
grep -qxF '"too late", sold oldest-first above 4, is best as: 2 2 2 3 3 3 2 2 0 0' out

# The small counts settle these, though their ranges hold choices that are too large to follow.
expect_best() {
  { cat "$1"; echo 'rules: oldest-first'; echo "schedule a: $2"; } | timeout 60 "$PROGRAM" - > out
  grep -qxF "\"a\", sold oldest-first, is best as: $3" out
  tr -s ' ' < out | grep -qxF "a oldest-first $4 met"
}

cat > slow <<END
season: 13 weeks
window: 4 weeks
shortage limit: 25%
ripening at age 3: 15%
ripening at age 4: 40%
ripening at age 5: 70%
ripening at age 6: 100%
orders: 1 at 30%, 2 at 50%, 3 at 20%
orders in weeks 1-5: 0 at 100%
END
grep -v '^schedule' "$top/examples/camembert.txt" > camembert

expect_best slow '2-6, repeated' '3, repeated' '39 15.18 1.86 21.96 68.64% 0.02 1.71%'
expect_best slow '0-6, repeated' '3, repeated' '39 15.18 1.86 21.96 68.64% 0.02 1.71%'
expect_best slow '0-99 0 0 0 0-99' '6 0 0 0 11' '17 14.94 1.04 1.02 47.62% 0.26 17.77%'
expect_best camembert '2 0 0 0-999 0 0 0-999' '2 0 0 8 0 0 8' '26 20.72 1.41 3.87 66.82% 0.38 24.44%'

# No wheel of week 8 can go overripe, so waste sets no bound on that range. But too few in week 4
# miss the limit, whatever comes later.
expect_best camembert '2 0 0 0-999 0 0 0 0-999' '2 0 0 10 0 0 0 9' '29 20.73 1.83 6.44 75.41% 0.37 24.34%'
