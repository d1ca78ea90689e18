#!/bin/sh
# Tests the output and exit codes of the built program, $PROGRAM. It runs in an empty folder.
set -eu
. "$(dirname "$0")/helpers.sh"

example=$top/examples/camembert.txt
expect_exit 0 "$PROGRAM" "$example"
expect_same out "the Camembert cellar's usual report" <<'END'
                              Brought                          Chance  Turned  Chance of
Schedule      Rule                 in   Sold  Wasted   Left  of waste    away   shortage  Limit
two a week    oldest-first         28  20.53    1.80   5.67    75.87%    0.57     34.34%  missed
two a week    freshest-first       28  18.43    4.55   5.03    99.98%    2.67     92.45%  missed
three a week  oldest-first         38  21.10    5.26  11.64    98.71%   <0.01      0.08%  met
three a week  freshest-first       38  20.71    8.70   8.59   >99.99%    0.39     27.59%  missed
fortnightly   oldest-first         33  21.08    4.29   7.63    97.51%    0.02      1.49%  met
fortnightly   freshest-first       33  20.10    7.49   5.41   >99.99%    1.00     57.66%  missed
for Easter    oldest-first         27  21.07    2.52   3.41    84.58%    0.03      2.83%  met
for Easter    freshest-first       27  19.87    5.82   1.31    99.99%    1.23     66.91%  missed
bought older  oldest-first         27  21.09    3.65   2.26    94.71%    0.01      0.69%  met
bought older  freshest-first       27  19.86    6.99   0.15   >99.99%    1.24     70.86%  missed

Shortage limit: a 25.00% chance of turning anyone away during the season.
Recommended: "for Easter", sold oldest-first. None that meets the limit wastes less.
END

if [ -w /dev/full ]; then
  expect_exit 3 sh -c '"$PROGRAM" "$1" > /dev/full' sh "$example"
  expect_text err 'the output is incomplete'
fi

sed 's/limit: 25%/limit: 0%/' "$example" > strict
expect_exit 1 "$PROGRAM" - < strict
expect_text out 'No schedule meets the limit.'

expect_exit 2 "$PROGRAM" missing
expect_text err 'no such file or folder'

expect_exit 0 "$PROGRAM" --help
expect_text out usage
