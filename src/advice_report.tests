// Whole reports that show which row is recommended, and when a warning about leftovers follows.
import server/scenarios
import ./helpers { camembert }
import ./main { expect_report, run_on }

test "a tie in waste goes to fewer wheels, and then to fewer turned away" with scenarios {
  input = """
    season: 2 weeks
    window: 3 weeks
    shortage limit: 1.0 customers
    ripening at age 0: 100%
    orders: 1 at 50%, 2 at 50%
    rules: oldest-first
    schedule plenty: 2 2
    schedule late: 1 2
    schedule early: 2 1
    schedule too few: 1
    """

  stdout = """
                            Brought                        Chance  Turned  Chance of
    Schedule  Rule               in  Sold  Wasted  Left  of waste    away   shortage  Limit
    plenty    oldest-first        4  3.00    0.00  1.00     0.00%    0.00      0.00%  met
    late      oldest-first        3  2.50    0.00  0.50     0.00%    0.50     50.00%  met
    early     oldest-first        3  2.75    0.00  0.25     0.00%    0.25     25.00%  met
    too few   oldest-first        1  1.00    0.00  0.00     0.00%    2.00    100.00%  missed

    Shortage limit: 1.00 customers turned away in an average season.
    Recommended: "early", sold oldest-first. None that meets the limit wastes less.

    """

  expect_report(input, stdout)
}

test "a glut that saves no waste isn't recommended" with scenarios {
  input = """
    {camembert()}
    rules: oldest-first
    schedule glut: 2 2 2 3 3 3 2 2 60
    schedule for Easter: 2 2 2 3 3 3 2 2
    """

  stdout = """
                              Brought                          Chance  Turned  Chance of
    Schedule    Rule               in   Sold  Wasted   Left  of waste    away   shortage  Limit
    glut        oldest-first       87  21.08    2.52  63.40    84.58%    0.02      1.91%  met
    for Easter  oldest-first       27  21.07    2.52   3.41    84.58%    0.03      2.83%  met

    Shortage limit: a 25.00% chance of turning anyone away during the season.
    Recommended: "for Easter", sold oldest-first. None that meets the limit wastes less.

    """

  expect_report(input, stdout)
}

test "wasted leftovers count in the last week, and in the recommendation" with scenarios {
  input = """
    season: 3 weeks
    window: 2 weeks
    shortage limit: 50%
    ripening at age 1: 50%
    ripening at age 2: 100%
    unripe at age 1: 2
    ready with 2 weeks left: 3
    orders: 1 at 50%, 2 at 50%
    rules: oldest-first
    leftovers: wasted
    schedule steady: 2, repeated
    schedule wind down: 2
    """

  stdout = """
    "steady", sold oldest-first, up to the end of each week:
          Brought                        Chance  Turned  Chance of
    Week       in  Sold  Wasted  Left  of waste    away   shortage
       1        7  1.50    0.00  5.50     0.00%    0.00      0.00%
       2        9  3.00    1.06  4.94    68.75%    0.00      0.00%
       3       11  4.50    6.50  0.00   100.00%    0.00      0.00%

    "wind down", sold oldest-first, up to the end of each week:
          Brought                        Chance  Turned  Chance of
    Week       in  Sold  Wasted  Left  of waste    away   shortage
       1        7  1.50    0.00  5.50     0.00%    0.00      0.00%
       2        7  3.00    1.06  2.94    68.75%    0.00      0.00%
       3        7  4.50    2.50  0.00   100.00%    0.00      0.00%

                             Brought                        Chance  Turned  Chance of
    Schedule   Rule               in  Sold  Wasted  Left  of waste    away   shortage  Limit
    steady     oldest-first       11  4.50    6.50  0.00   100.00%    0.00      0.00%  met
    wind down  oldest-first        7  4.50    2.50  0.00   100.00%    0.00      0.00%  met

    Wheels left after the last week count as waste.
    Shortage limit: a 50.00% chance of turning anyone away during the season.
    Recommended: "wind down", sold oldest-first. None that meets the limit wastes less.

    """

  expect_report(input, stdout, options: "--weekly")
}

test "a glut that saves a little waste is recommended, with a warning" with scenarios {
  input = """
    {camembert()}
    rules: oldest-first above 4
    schedule thirty: 2 2 2 3 3 3 2 2 30
    schedule sixty: 2 2 2 3 3 3 2 2 60
    schedule none: 2 2 2 3 3 3 2 2
    """

  stdout = """
                                    Brought                          Chance  Turned  Chance of
    Schedule  Rule                       in   Sold  Wasted   Left  of waste    away   shortage  Limit
    thirty    oldest-first above 4       57  21.02    2.89  33.09    93.93%    0.08      6.10%  met
    sixty     oldest-first above 4       87  21.02    2.89  63.09    93.93%    0.08      6.10%  met
    none      oldest-first above 4       27  20.99    3.11   2.91    95.21%    0.11      8.08%  met

    Shortage limit: a 25.00% chance of turning anyone away during the season.
    Recommended: "sixty", sold oldest-first above 4. None that meets the limit wastes less.
    It leaves more wheels than it sells. Leftovers cost nothing unless you add "leftovers: wasted".

    """

  expect_report(input, stdout)
}

const even_and_heap = """
  season: 2 weeks
  window: 3 weeks
  shortage limit: 0%
  ripening at age 1: 100%
  ready with 3 weeks left: 2
  orders: 1 at 100%
  rules: oldest-first
  schedule even: 2
  schedule heap: 9
  """

test "equal figures get no warning, and nor does a row that isn't recommended" with scenarios {
  stdout = """
                            Brought                        Chance  Turned  Chance of
    Schedule  Rule               in  Sold  Wasted  Left  of waste    away   shortage  Limit
    even      oldest-first        4  2.00    0.00  2.00     0.00%    0.00      0.00%  met
    heap      oldest-first       11  2.00    0.00  9.00     0.00%    0.00      0.00%  met

    Shortage limit: a 0.00% chance of turning anyone away during the season.
    Recommended: "even", sold oldest-first. None that meets the limit wastes less.

    """

  expect_report(even_and_heap, stdout)
}

// With the first change, "even" still shows 2.00 sold and 2.00 left.
test "the warning goes by the recommended row's exact figures, with any option" with scenarios {
  (line, changed, ending) = each(
    ("1 at 100%", "0 at 0.0001%, 1 at 99.9999%", "you add \"leftovers: wasted\".\n"),
    ("even: 2", "even: 3-5", "you add \"leftovers: wasted\".\n"),
    ("even: 2", "even: 3\nleftovers: wasted", "wastes less.\n"),
    ("left: 2", "left: 0", "No schedule meets the limit.\n"),
  )

  input = even_and_heap.replace(line, changed)
  expect run_on(input, each("", "--weekly --exact")).stdout.ends_with(ending)
}

test "a Left that only the exact figures show to be above Sold gets the warning" with scenarios {
  input = """
    season: 2 weeks
    window: 3 weeks
    shortage limit: 0%
    ripening at age 1: 100%
    ready with 3 weeks left: 2
    orders: 0 at 1/1000, 1 at 999/1000
    rules: oldest-first
    schedule even: 2
    """

  stdout = """
    "even", sold oldest-first, exactly:
      brought in          4
      sold                999/500
      wasted              0
      left                1001/500
      chance of waste     0
      turned away         0
      chance of shortage  0

                            Brought                        Chance  Turned  Chance of
    Schedule  Rule               in  Sold  Wasted  Left  of waste    away   shortage  Limit
    even      oldest-first        4  2.00    0.00  2.00     0.00%    0.00      0.00%  met

    Shortage limit: a 0.00% chance of turning anyone away during the season.
    Recommended: "even", sold oldest-first. None that meets the limit wastes less.
    It leaves more wheels than it sells. Leftovers cost nothing unless you add "leftovers: wasted".

    """

  expect_report(input, stdout, options: "--exact")
}
