#!/bin/sh
# Gives the built program, $PROGRAM, ranges that go far past what could be followed. Their small
# counts rule out the rest, so each search should be answered within a minute.
set -eu
. "$(dirname "$0")/helpers.sh"

camembert > camembert
cat camembert - > crowded <<END
rules: oldest-first above 4, oldest-first above 65535
schedule standing: 1-60000, repeated
schedule too late: 2 2 2 3 3 3 2 2 0 0-60000
END
expect_exit 0 timeout 60 "$PROGRAM" crowded
expect_line '"standing", sold oldest-first above 4, is best as: 3, repeated'
expect_line '"standing", sold oldest-first above 65535, is best as: 4, repeated'
expect_line '"too late", sold oldest-first above 4, is best as: 2 2 2 3 3 3 2 2 0 0'

# expect_best CELLAR RANGES CHOICE FIGURES searches under oldest-first.
expect_best() {
  { cat "$1"; echo 'rules: oldest-first'; echo "schedule a: $2"; } > search
  echo "$1: $2"
  expect_exit 0 timeout 60 "$PROGRAM" search
  expect_line "\"a\", sold oldest-first, is best as: $3"
  expect_row "a oldest-first $4 met"
}

cat > slow <<END
season: 13 weeks
window: 4 weeks
shortage limit: 25%
ripening at age 3: 15%
ripening at age 4: 40%
ripening at age 5: 70%
ripening at age 6: 100%
orders: 1 at 30%, 2 at 50%, 3 at 20%
orders in weeks 1-5: 0 at 100%
END

expect_best slow '2-6, repeated' '3, repeated' '39 15.18 1.86 21.96 68.64% 0.02 1.71%'
expect_best slow '0-6, repeated' '3, repeated' '39 15.18 1.86 21.96 68.64% 0.02 1.71%'
expect_best slow '0-99 0 0 0 0-99' '6 0 0 0 11' '17 14.94 1.04 1.02 47.62% 0.26 17.77%'
expect_best camembert '2 0 0 0-999 0 0 0-999' '2 0 0 8 0 0 8' '26 20.72 1.41 3.87 66.82% 0.38 24.44%'

# No wheel of week 8 can go overripe, so waste sets no bound on that range. But too few in week 4
# miss the limit, whatever comes later.
expect_best camembert '2 0 0 0-999 0 0 0 0-999' '2 0 0 10 0 0 0 9' '29 20.73 1.83 6.44 75.41% 0.37 24.34%'
