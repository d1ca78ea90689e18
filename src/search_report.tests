// Whole reports for schedules that have ranges.
import server/scenarios
import ./main { expect_report }

test "each rule gets its own choice, which competes with the plain schedules" with scenarios {
  input = """
    season: 6 weeks
    window: 2 weeks
    shortage limit: 30%
    ripening at age 1: 50%
    ripening at age 2: 100%
    unripe at age 1: 2
    ready with 2 weeks left: 3
    orders: 1 at 50%, 2 at 50%
    rules: oldest-first, freshest-first
    schedule three a week: 3, repeated
    schedule standing: 0-4, repeated
    """

  stdout = """
                                  Brought                        Chance  Turned  Chance of
    Schedule      Rule                 in  Sold  Wasted  Left  of waste    away   shortage  Limit
    three a week  oldest-first         23  9.00    6.57  7.43   100.00%    0.00      0.00%  met
    three a week  freshest-first       23  8.99    7.94  6.07   100.00%    0.01      0.98%  met
    standing      oldest-first         17  9.00    3.31  4.69    99.44%    0.00      0.00%  met
    standing      freshest-first       17  8.75    4.53  3.72   100.00%    0.25     22.73%  met

    "standing", sold oldest-first, is best as: 2, repeated
    "standing", sold freshest-first, is best as: 2, repeated

    Shortage limit: a 30.00% chance of turning anyone away during the season.
    Recommended: "standing", sold oldest-first. None that meets the limit wastes less.

    """

  expect_report(input, stdout)
}

test "--exact shows the choice's figures" with scenarios {
  input = """
    season: 5 weeks
    window: 2 weeks
    shortage limit: 0.5 customers
    ripening at age 0: 0%
    ripening at age 1: 50%
    ripening at age 2: 100%
    ready with 2 weeks left: 2
    orders: 1 at 50%, 2 at 50%
    orders in week 4: 3 at 50%, 4 at 50%
    rules: oldest-first
    schedule feast: 1 0-3 1-4 0-4 0-2, at age 1
    """

  stdout = """
    "feast", sold oldest-first, exactly:
      brought in          11
      sold                73883/8192
      wasted              129/512
      left                14165/8192
      chance of waste     477/2048
      turned away         3941/8192
      chance of shortage  3167/8192

                            Brought                        Chance  Turned  Chance of
    Schedule  Rule               in  Sold  Wasted  Left  of waste    away   shortage  Limit
    feast     oldest-first       11  9.02    0.25  1.73    23.29%    0.48     38.66%  met

    "feast", sold oldest-first, is best as: 1 1 4 1 2, at age 1

    Shortage limit: 0.50 customers turned away in an average season.
    Recommended: "feast", sold oldest-first. None that meets the limit wastes less.

    """

  expect_report(input, stdout, options: "--exact")
}

test "if no choice meets the limit, the row is for the top of every range" with scenarios {
  input = """
    season: 4 weeks
    window: 2 weeks
    shortage limit: 4%
    ripening at age 1: 50%
    ripening at age 2: 100%
    ready with 2 weeks left: 3
    orders: 1 at 50%, 2 at 50%
    rules: oldest-first
    schedule fortnightly: 1-3 0-1, repeated
    schedule fixed: 2-2, at age 1
    """

  stdout = """
                               Brought                        Chance  Turned  Chance of
    Schedule     Rule               in  Sold  Wasted  Left  of waste    away   shortage  Limit
    fortnightly  oldest-first       11  5.96    0.89  4.15    60.94%    0.04      4.49%  missed
    fixed        oldest-first        5  3.84    1.16  0.00    75.00%    2.16    100.00%  missed

    "fortnightly", sold oldest-first, misses the limit even as: 3 1, repeated
    "fixed", sold oldest-first, misses the limit even as: 2, at age 1

    Shortage limit: a 4.00% chance of turning anyone away during the season.
    No schedule meets the limit.

    """

  expect_report(input, stdout, exit_code: 1)
}

test "a complete tie goes to the smaller count at the first place that differs" with scenarios {
  input = """
    season: 3 weeks
    window: 3 weeks
    shortage limit: 0.0 customers
    ripening at age 0: 100%
    orders: 1 at 100%
    rules: oldest-first
    schedule open: 0-3 0-3 0-3
    schedule all at once: 3
    """

  stdout = """
                               Brought                        Chance  Turned  Chance of
    Schedule     Rule               in  Sold  Wasted  Left  of waste    away   shortage  Limit
    open         oldest-first        3  3.00    0.00  0.00     0.00%    0.00      0.00%  met
    all at once  oldest-first        3  3.00    0.00  0.00     0.00%    0.00      0.00%  met

    "open", sold oldest-first, is best as: 1 1 1

    Shortage limit: 0.00 customers turned away in an average season.
    Recommended: "open", sold oldest-first. None that meets the limit wastes less.

    """

  expect_report(input, stdout)
}

test "a search goes by the figures with the leftovers wasted" with scenarios {
  input = """
    season: 5 weeks
    window: 2 weeks
    shortage limit: 40%
    ripening at age 1: 50%
    ripening at age 2: 100%
    unripe at age 1: 2
    ready with 2 weeks left: 3
    orders: 1 at 50%, 2 at 50%
    rules: oldest-first
    leftovers: wasted
    schedule open: 0-3 0-3 0-3 0-6
    """

  stdout = """
                            Brought                        Chance  Turned  Chance of
    Schedule  Rule               in  Sold  Wasted  Left  of waste    away   shortage  Limit
    open      oldest-first        9  7.17    1.83  0.00    90.43%    0.33     29.10%  met

    "open", sold oldest-first, is best as: 0 3 1 0

    Wheels left after the last week count as waste.
    Shortage limit: a 40.00% chance of turning anyone away during the season.
    Recommended: "open", sold oldest-first. None that meets the limit wastes less.

    """

  expect_report(input, stdout)
}

test "rows are in the order listed, though searches and plain schedules alternate" with scenarios {
  input = """
    season: 5 weeks
    window: 2 weeks
    shortage limit: 30%
    ripening at age 1: 50%
    ripening at age 2: 100%
    unripe at age 1: 2
    ready with 2 weeks left: 3
    orders: 1 at 50%, 2 at 50%
    rules: freshest-first, oldest-first
    schedule first search: 0-3 0-3, repeated
    schedule one: 1, repeated
    schedule second search: 1 0-4 0-4, at age 1
    schedule two: 2, repeated
    schedule third search: 1-3, repeated, at age 1
    schedule three: 3, repeated
    """

  stdout = """
                                   Brought                        Chance  Turned  Chance of
    Schedule       Rule                 in  Sold  Wasted  Left  of waste    away   shortage  Limit
    first search   freshest-first       14  7.24    3.54  3.22   100.00%    0.26     22.71%  met
    first search   oldest-first         11  7.18    1.43  2.39    82.71%    0.32     26.39%  met
    one            freshest-first       10  6.03    2.34  1.63   100.00%    1.47     84.57%  missed
    one            oldest-first         10  6.81    1.46  1.73    85.25%    0.69     52.54%  missed
    second search  freshest-first       14  6.59    7.41  0.00   100.00%    0.91     65.63%  missed
    second search  oldest-first         10  7.17    2.83  0.00    98.93%    0.33     28.32%  met
    two            freshest-first       15  7.31    3.97  3.72   100.00%    0.19     17.35%  met
    two            oldest-first         15  7.50    2.80  4.70    98.51%    0.00      0.00%  met
    third search   freshest-first       15  7.35    5.93  1.72   100.00%    0.15     13.64%  met
    third search   oldest-first         15  7.50    4.79  2.71   100.00%    0.00      0.00%  met
    three          freshest-first       20  7.49    6.44  6.07   100.00%    0.01      0.78%  met
    three          oldest-first         20  7.50    5.07  7.43   100.00%    0.00      0.00%  met

    "first search", sold freshest-first, is best as: 1 3, repeated
    "first search", sold oldest-first, is best as: 0 3, repeated
    "second search", sold freshest-first, misses the limit even as: 1 4 4, at age 1
    "second search", sold oldest-first, is best as: 1 0 4, at age 1
    "third search", sold freshest-first, is best as: 2, repeated, at age 1
    "third search", sold oldest-first, is best as: 2, repeated, at age 1

    Shortage limit: a 30.00% chance of turning anyone away during the season.
    Recommended: "first search", sold oldest-first. None that meets the limit wastes less.

    """

  expect_report(input, stdout)
}

test "a last range that goes far past what fits is settled by its small counts" with scenarios {
  input = """
    season: 4 weeks
    window: 2 weeks
    shortage limit: 20%
    ripening at age 1: 50%
    ripening at age 2: 100%
    ready with 2 weeks left: 4
    orders: 1 at 50%, 2 at 50%
    rules: oldest-first
    schedule late: 0-3 0 0-60000
    """

  stdout = """
                            Brought                        Chance  Turned  Chance of
    Schedule  Rule               in  Sold  Wasted  Left  of waste    away   shortage  Limit
    late      oldest-first       10  5.85    1.13  3.02    78.13%    0.15     12.89%  met

    "late", sold oldest-first, is best as: 2 0 4

    Shortage limit: a 20.00% chance of turning anyone away during the season.
    Recommended: "late", sold oldest-first. None that meets the limit wastes less.

    """

  expect_report(input, stdout)
}

test "a search whose top misses a limit of 0% by a hair reports that top" with scenarios {
  input = """
    season: 3 weeks
    window: 2 weeks
    shortage limit: 0%
    ripening at age 1: 90%
    ripening at age 2: 100%
    ready with 1 weeks left: 1
    orders: 1 at 100%
    rules: oldest-first above 2
    schedule open: 0-8 0-2
    """

  stdout = """
    "open", sold oldest-first above 2, exactly:
      brought in          11
      sold                299999999/100000000
      wasted              260000037/50000000
      left                279999927/100000000
      chance of waste     99997659/100000000
      turned away         1/100000000
      chance of shortage  1/100000000

                                    Brought                        Chance  Turned  Chance of
    Schedule  Rule                       in  Sold  Wasted  Left  of waste    away   shortage  Limit
    open      oldest-first above 2       11  3.00    5.20  2.80   >99.99%   <0.01     <0.01%  missed

    "open", sold oldest-first above 2, misses the limit even as: 8 2

    Shortage limit: a 0.00% chance of turning anyone away during the season.
    No schedule meets the limit.

    """

  expect_report(input, stdout, options: "--exact", exit_code: 1)
}
