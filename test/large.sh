#!/bin/sh
# Runs the built program, $PROGRAM, on the largest numbers and the largest search that a cellar
# file allows.
set -eu
. "$(dirname "$0")/helpers.sh"

# Reads a cellar file with one schedule, called "large", and checks the figures in its row.
expect_figures() {
  { cat; printf 'shortage limit: 100%%\nrules: oldest-first\n'; } > cellar
  expect_exit 0 "$PROGRAM" cellar
  expect_row "large oldest-first $1 met"
}

# The largest delivery is either all sold or all wasted.
expect_figures '65535 32767.50 32767.50 0.00 50.00% 0.00 0.00%' <<END
season: 1 week
window: 1 week
ripening at age 0: 100%
orders: 0 at 50%, 65535 at 50%
schedule large: 65535
END

# The longest window closes just as the longest season ends.
expect_figures '1 0.00 1.00 0.00 100.00% 0.00 0.00%' <<END
season: 65535 weeks
window: 65535 weeks
ripening at age 0: 100%
orders: 0 at 100%
schedule large: 1
END

# A wheel ripens at one of the two greatest ages, and serves one of two customers.
expect_figures '1 1.00 0.00 0.00 0.00% 1.00 100.00%' <<END
season: 2 weeks
window: 1 week
ripening at age 65534: 50%
ripening at age 65535: 100%
orders: 1 at 100%
schedule large: 1, at age 65534
END

# The chance of no waste is 1 in 2^5000, which is still not zero.
expect_figures '5000 2500.00 2500.00 0.00 >99.99% 0.00 0.00%' <<END
season: 5000 weeks
window: 1 week
ripening at age 0: 100%
orders: 0 at 50%, 1 at 50%
schedule large: 1, repeated
END

# There are a million choices, and the 55,252 that bring in 27 wheels tie on every figure.
expect_exit 0 "$PROGRAM" - <<END
season: 6 weeks
window: 7 weeks
shortage limit: 0%
ripening at age 0: 100%
orders: 0 at 100%
orders in week 6: 27 at 100%
schedule million: 0-9 0-9 0-9 0-9 0-9 0-9
END
expect_line '"million", sold freshest-first, is best as: 0 0 0 9 9 9'

# Every rule that there is. The old wheel is saved only if a shelf of three counts as crowded.
cat > cellar <<END
season: 1 week
window: 2 weeks
shortage limit: 0%
ripening at age 0: 100%
ready with 1 week left: 1
orders: 1 at 100%
schedule large: 2
rules: $(seq -s, -f 'oldest-first above %.0f' 65535 -1 0), freshest-first, oldest-first
END
expect_exit 0 "$PROGRAM" cellar
met=$(grep -c ' met$' out || true)
[ "$met" = 65538 ] || fail "expected 65538 rows that meet the limit, but got $met"
expect_text out 'Recommended: "large", sold oldest-first above 2.'

# With these too, the size of the report's table is more than a 64-bit number can hold.
printf 'schedule %020000000d: 1\n' 0 >> cellar
seq -f 'schedule s%.0f: 1' 800000 >> cellar
expect_exit 4 "$PROGRAM" cellar
expect_text err 'too large'
