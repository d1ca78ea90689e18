// Whole reports for cellars whose ripening is given as running totals.
import server/scenarios
import ./main { expect_report }

test "ripening may be given as running totals" with scenarios {
  input = """
    season: 4 weeks
    window: 2 weeks
    shortage limit: 90%
    ripe by age 1: 25%
    ripe by age 2: 70%
    ripe by age 3: 100%
    unripe at age 2: 2
    ready with 2 weeks left: 1
    orders: 0 at 50%, 1 at 50%
    rules: oldest-first, freshest-first
    schedule one a week: 1, repeated
    """

  stdout = """
                                Brought                        Chance  Turned  Chance of
    Schedule    Rule                 in  Sold  Wasted  Left  of waste    away   shortage  Limit
    one a week  oldest-first          7  1.92    2.23  2.84    96.55%    0.08      7.77%  met
    one a week  freshest-first        7  1.85    2.46  2.69    99.55%    0.15     14.70%  met

    Shortage limit: a 90.00% chance of turning anyone away during the season.
    Recommended: "one a week", sold oldest-first. None that meets the limit wastes less.
    It leaves more wheels than it sells. Leftovers cost nothing unless you add "leftovers: wasted".

    """

  expect_report(input, stdout)
}

test "running totals may stay level, and apply to older stock" with scenarios {
  input = """
    season: 2 weeks
    window: 1 weeks
    shortage limit: 100%
    ripe by age 1: 1/3
    ripe by age 2: 1/3
    ripe by age 3: 50%
    ripe by age 4: 100%
    unripe at age 2: 1
    orders: 1 at 100%
    rules: oldest-first
    schedule none: 0
    """

  stdout = """
    "none", sold oldest-first, exactly:
      brought in          1
      sold                1/4
      wasted              0
      left                3/4
      chance of waste     0
      turned away         7/4
      chance of shortage  1

                            Brought                        Chance  Turned  Chance of
    Schedule  Rule               in  Sold  Wasted  Left  of waste    away   shortage  Limit
    none      oldest-first        1  0.25    0.00  0.75     0.00%    1.75    100.00%  met

    Shortage limit: a 100.00% chance of turning anyone away during the season.
    Recommended: "none", sold oldest-first. None that meets the limit wastes less.
    It leaves more wheels than it sells. Leftovers cost nothing unless you add "leftovers: wasted".

    """

  expect_report(input, stdout, options: "--exact")
}
