// Whole reports for the rule that sells the oldest first only when the shelf is crowded.
import server/scenarios
import ./helpers { camembert }
import ./main { expect_report }

test "the shelf is crowded only with more ready wheels than the number" with scenarios {
  input = """
    season: 2 weeks
    window: 3 weeks
    shortage limit: 0%
    ripening at age 1: 100%
    unripe at age 1: 2
    ready with 1 week left: 2
    orders: 2 at 100%
    rules: oldest-first above 4, oldest-first above 3
    schedule once: 3
    """

  stdout = """
    "once", sold oldest-first above 4, up to the end of each week:
          Brought                        Chance  Turned  Chance of
    Week       in  Sold  Wasted  Left  of waste    away   shortage
       1        7  2.00    2.00  3.00   100.00%    0.00      0.00%
       2        7  4.00    2.00  1.00   100.00%    0.00      0.00%

    "once", sold oldest-first above 3, up to the end of each week:
          Brought                        Chance  Turned  Chance of
    Week       in  Sold  Wasted  Left  of waste    away   shortage
       1        7  2.00    0.00  5.00     0.00%    0.00      0.00%
       2        7  4.00    0.00  3.00     0.00%    0.00      0.00%

                                    Brought                        Chance  Turned  Chance of
    Schedule  Rule                       in  Sold  Wasted  Left  of waste    away   shortage  Limit
    once      oldest-first above 4        7  4.00    2.00  1.00   100.00%    0.00      0.00%  met
    once      oldest-first above 3        7  4.00    0.00  3.00     0.00%    0.00      0.00%  met

    Shortage limit: a 0.00% chance of turning anyone away during the season.
    Recommended: "once", sold oldest-first above 3. None that meets the limit wastes less.

    """

  expect_report(input, stdout, options: "--weekly")
}

test "each mixture's shelf is counted afresh each week" with scenarios {
  input = """
    season: 3 weeks
    window: 2 weeks
    shortage limit: 1.0 customers
    ripening at age 0: 50%
    ripening at age 1: 100%
    ready with 1 week left: 1
    orders: 1 at 50%, 2 at 50%
    rules: oldest-first above 2
    schedule steady: 2, repeated
    """

  stdout = """
    "steady", sold oldest-first above 2, exactly:
      brought in          7
      sold                2183/512
      wasted              139/256
      left                1123/512
      chance of waste     31/64
      turned away         121/512
      chance of shortage  121/512

                                    Brought                        Chance  Turned  Chance of
    Schedule  Rule                       in  Sold  Wasted  Left  of waste    away   shortage  Limit
    steady    oldest-first above 2        7  4.26    0.54  2.19    48.44%    0.24     23.63%  met

    Shortage limit: 1.00 customers turned away in an average season.
    Recommended: "steady", sold oldest-first above 2. None that meets the limit wastes less.

    """

  expect_report(input, stdout, options: "--exact")
}

test "above 0 has the row of oldest-first, and above 65535 that of freshest-first" with scenarios {
  input = """
    season: 3 weeks
    window: 2 weeks
    shortage limit: 1.0 customers
    ripening at age 0: 50%
    ripening at age 1: 100%
    ready with 1 week left: 1
    orders: 1 at 50%, 2 at 50%
    rules: oldest-first above 65535, freshest-first, oldest-first above 0, oldest-first
    schedule steady: 2, repeated
    """

  stdout = """
                                        Brought                        Chance  Turned  Chance of
    Schedule  Rule                           in  Sold  Wasted  Left  of waste    away   shortage  Limit
    steady    oldest-first above 65535        7  4.16    1.13  1.72    80.47%    0.34     32.03%  met
    steady    freshest-first                  7  4.16    1.13  1.72    80.47%    0.34     32.03%  met
    steady    oldest-first above 0            7  4.31    0.29  2.40    25.00%    0.19     18.95%  met
    steady    oldest-first                    7  4.31    0.29  2.40    25.00%    0.19     18.95%  met

    Shortage limit: 1.00 customers turned away in an average season.
    Recommended: "steady", sold oldest-first above 0. None that meets the limit wastes less.

    """

  expect_report(input, stdout)
}

test "a rule for a crowded shelf competes for the recommendation" with scenarios {
  input = """
    {camembert()}
    rules: freshest-first, oldest-first above 4, oldest-first above 3
    schedule for Easter: 2 2 2 3 3 3 2 2
    """

  stdout = """
                                      Brought                         Chance  Turned  Chance of
    Schedule    Rule                       in   Sold  Wasted  Left  of waste    away   shortage  Limit
    for Easter  freshest-first             27  19.87    5.82  1.31    99.99%    1.23     66.91%  missed
    for Easter  oldest-first above 4       27  20.99    3.11  2.91    95.21%    0.11      8.08%  met
    for Easter  oldest-first above 3       27  21.06    2.58  3.36    86.71%    0.04      3.24%  met

    Shortage limit: a 25.00% chance of turning anyone away during the season.
    Recommended: "for Easter", sold oldest-first above 3. None that meets the limit wastes less.

    """

  expect_report(input, stdout)
}

test "a rule for a crowded shelf works with wasted leftovers" with scenarios {
  input = """
    season: 3 weeks
    window: 2 weeks
    shortage limit: 10%
    ripening at age 0: 50%
    ripening at age 1: 100%
    ready with 1 week left: 1
    orders: 1 at 50%, 2 at 50%
    rules: oldest-first above 2, oldest-first above 3
    leftovers: wasted
    schedule steady: 2, repeated
    schedule early: 3 1
    """

  stdout = """
                                    Brought                        Chance  Turned  Chance of
    Schedule  Rule                       in  Sold  Wasted  Left  of waste    away   shortage  Limit
    steady    oldest-first above 2        7  4.26    2.74  0.00   100.00%    0.24     23.63%  missed
    steady    oldest-first above 3        7  4.16    2.84  0.00   100.00%    0.34     32.03%  missed
    early     oldest-first above 2        5  4.21    0.79  0.00    63.28%    0.29     28.91%  missed
    early     oldest-first above 3        5  3.92    1.08  0.00    81.25%    0.58     49.22%  missed

    Wheels left after the last week count as waste.
    Shortage limit: a 10.00% chance of turning anyone away during the season.
    No schedule meets the limit.

    """

  expect_report(input, stdout, exit_code: 1)
}
