// These tests run the real main on a simulated machine.
import server/scenarios { CommandResult, run_command, start_command }
import ./helpers { camembert, camembert_file }

// Each wheel is ripe in its only week with a chance of a half, and then 0 or 2 customers come.
const one_week = """
  season: 1 week
  window: 1 week
  shortage limit: 40%
  ripening at age 0: 50%
  ripening at age 1: 100%
  orders: 0 at 50%, 2 at 50%
  rules: oldest-first
  schedule one: 1
  schedule two: 2
  schedule three: 3
  """

// Runs a test's commands on a machine whose file "cellar" has the text above.
fn with_tool(scene: fn()) {
  scenarios.run(main, autostart: false, files: [("cellar", one_week)], scene)
}

// Runs the command with a cellar file on its standard input.
pub fn run_on(input: Str, options: Str = "") -> CommandResult {
  var outcome = CommandResult {}
  with_tool(() => { outcome = run_command("- {options}", input: input) })
  outcome
}

pub fn expect_report(input: Str, stdout: Str, options: Str = "", exit_code: u8 = 0) {
  expect run_on(input, options) == CommandResult { exit_code, stdout }
}

pub fn refused(message: Str) -> CommandResult {
  CommandResult { exit_code: 2, stderr: "wheels: {message}\n" }
}

test "a file or standard input gives the report that was worked out by hand" with scenarios {
  stdout = """
                            Brought                        Chance  Turned  Chance of
    Schedule  Rule               in  Sold  Wasted  Left  of waste    away   shortage  Limit
    one       oldest-first        1  0.25    0.25  0.50    25.00%    0.75     50.00%  missed
    two       oldest-first        2  0.50    0.50  1.00    37.50%    0.50     37.50%  met
    three     oldest-first        3  0.69    0.81  1.50    50.00%    0.31     25.00%  met

    Shortage limit: a 40.00% chance of turning anyone away during the season.
    Recommended: "two", sold oldest-first. None that meets the limit wastes less.
    It leaves more wheels than it sells. Leftovers cost nothing unless you add "leftovers: wasted".

    """

  with_tool(() => {
    expect run_command("cellar") == CommandResult { stdout }
    expect run_command("-", input: one_week) == CommandResult { stdout }
  })
}

test "--exact shows the fractions before the usual report" with scenarios {
  with_tool(() => {
    expect run_command("cellar --exact").stdout.ends_with("""
      "three", sold oldest-first, exactly:
        brought in          3
        sold                11/16
        wasted              13/16
        left                3/2
        chance of waste     1/2
        turned away         5/16
        chance of shortage  1/4

      {run_command("cellar").stdout}
      """)
  })
}

test "--weekly shows the running totals" with scenarios {
  two_weeks = one_week.replace("season: 1 week", "season: 2 weeks")
  expect run_on(two_weeks, "--weekly").stdout.starts_with("""
    "one", sold oldest-first, up to the end of each week:
          Brought                        Chance  Turned  Chance of
    Week       in  Sold  Wasted  Left  of waste    away   shortage
       1        1  0.25    0.25  0.50    25.00%    0.75     50.00%
       2        1  0.50    0.50  0.00    50.00%    1.50     75.00%

    "two",
    """)
}

// One customer comes in week 1, and one or two in week 2. Freshest-first sells the fresh wheel
// first, and loses the other. Every plan meets the limit after week 1, but only one at the end.
const two_rules = """
  season: 2 weeks
  window: 2 weeks
  shortage limit: 0.5 customers
  ripening at age 0: 100%
  ready with 1 week left: 1
  orders in week 1: 1 at 100%
  orders in week 2: 1 at 2/3, 2 at 1/3
  schedule one: 1
  """

test "each rule is reported under its own name, and judged on the whole season" with scenarios {
  stdout = """
    "one", sold oldest-first, up to the end of each week:
          Brought                        Chance  Turned  Chance of
    Week       in  Sold  Wasted  Left  of waste    away   shortage
       1        2  1.00    0.00  1.00     0.00%    0.00      0.00%
       2        2  2.00    0.00  0.00     0.00%    0.33     33.33%

    "one", sold oldest-first, exactly:
      brought in          2
      sold                2
      wasted              0
      left                0
      chance of waste     0
      turned away         1/3
      chance of shortage  1/3

    "one", sold freshest-first, up to the end of each week:
          Brought                        Chance  Turned  Chance of
    Week       in  Sold  Wasted  Left  of waste    away   shortage
       1        2  1.00    1.00  0.00   100.00%    0.00      0.00%
       2        2  1.00    1.00  0.00   100.00%    1.33    100.00%

    "one", sold freshest-first, exactly:
      brought in          2
      sold                1
      wasted              1
      left                0
      chance of waste     1
      turned away         4/3
      chance of shortage  1

                              Brought                        Chance  Turned  Chance of
    Schedule  Rule                 in  Sold  Wasted  Left  of waste    away   shortage  Limit
    one       oldest-first          2  2.00    0.00  0.00     0.00%    0.33     33.33%  met
    one       freshest-first        2  1.00    1.00  0.00   100.00%    1.33    100.00%  missed

    Shortage limit: 0.50 customers turned away in an average season.
    Recommended: "one", sold oldest-first. None that meets the limit wastes less.

    """

  expect_report(two_rules, stdout, options: "--weekly --exact")
}

test "a glut that saves no waste isn't recommended" with scenarios {
  input = """
    {camembert()}
    rules: oldest-first
    schedule glut: 2 2 2 3 3 3 2 2 60
    schedule for Easter: 2 2 2 3 3 3 2 2
    """

  stdout = """
                              Brought                          Chance  Turned  Chance of
    Schedule    Rule               in   Sold  Wasted   Left  of waste    away   shortage  Limit
    glut        oldest-first       87  21.08    2.52  63.40    84.58%    0.02      1.91%  met
    for Easter  oldest-first       27  21.07    2.52   3.41    84.58%    0.03      2.83%  met

    Shortage limit: a 25.00% chance of turning anyone away during the season.
    Recommended: "for Easter", sold oldest-first. None that meets the limit wastes less.

    """

  expect_report(input, stdout)
}

test "a glut that saves a little waste is recommended, with a warning" with scenarios {
  input = """
    {camembert()}
    rules: oldest-first above 4
    schedule thirty: 2 2 2 3 3 3 2 2 30
    schedule sixty: 2 2 2 3 3 3 2 2 60
    schedule none: 2 2 2 3 3 3 2 2
    """

  stdout = """
                                    Brought                          Chance  Turned  Chance of
    Schedule  Rule                       in   Sold  Wasted   Left  of waste    away   shortage  Limit
    thirty    oldest-first above 4       57  21.02    2.89  33.09    93.93%    0.08      6.10%  met
    sixty     oldest-first above 4       87  21.02    2.89  63.09    93.93%    0.08      6.10%  met
    none      oldest-first above 4       27  20.99    3.11   2.91    95.21%    0.11      8.08%  met

    Shortage limit: a 25.00% chance of turning anyone away during the season.
    Recommended: "sixty", sold oldest-first above 4. None that meets the limit wastes less.
    It leaves more wheels than it sells. Leftovers cost nothing unless you add "leftovers: wasted".

    """

  expect_report(input, stdout)
}

const even_and_heap = """
  season: 2 weeks
  window: 3 weeks
  shortage limit: 0%
  ripening at age 1: 100%
  ready with 3 weeks left: 2
  orders: 1 at 100%
  rules: oldest-first
  schedule even: 2
  schedule heap: 9
  """

test "equal figures get no warning, and nor does a row that isn't recommended" with scenarios {
  stdout = """
                            Brought                        Chance  Turned  Chance of
    Schedule  Rule               in  Sold  Wasted  Left  of waste    away   shortage  Limit
    even      oldest-first        4  2.00    0.00  2.00     0.00%    0.00      0.00%  met
    heap      oldest-first       11  2.00    0.00  9.00     0.00%    0.00      0.00%  met

    Shortage limit: a 0.00% chance of turning anyone away during the season.
    Recommended: "even", sold oldest-first. None that meets the limit wastes less.

    """

  expect_report(even_and_heap, stdout)
}

// With the first change, "even" still shows 2.00 sold and 2.00 left.
test "the warning goes by the recommended row's exact figures, with any option" with scenarios {
  (line, changed, ending) = each(
    ("1 at 100%", "0 at 0.0001%, 1 at 99.9999%", "you add \"leftovers: wasted\".\n"),
    ("even: 2", "even: 3-5", "you add \"leftovers: wasted\".\n"),
    ("even: 2", "even: 3\nleftovers: wasted", "wastes less.\n"),
    ("left: 2", "left: 0", "No schedule meets the limit.\n"),
  )

  input = even_and_heap.replace(line, changed)
  expect run_on(input, each("", "--weekly --exact")).stdout.ends_with(ending)
}

test "a tie in waste goes to fewer wheels, and then to fewer turned away" with scenarios {
  input = """
    season: 2 weeks
    window: 3 weeks
    shortage limit: 1.0 customers
    ripening at age 0: 100%
    orders: 1 at 50%, 2 at 50%
    rules: oldest-first
    schedule plenty: 2 2
    schedule late: 1 2
    schedule early: 2 1
    schedule too few: 1
    """

  stdout = """
                            Brought                        Chance  Turned  Chance of
    Schedule  Rule               in  Sold  Wasted  Left  of waste    away   shortage  Limit
    plenty    oldest-first        4  3.00    0.00  1.00     0.00%    0.00      0.00%  met
    late      oldest-first        3  2.50    0.00  0.50     0.00%    0.50     50.00%  met
    early     oldest-first        3  2.75    0.00  0.25     0.00%    0.25     25.00%  met
    too few   oldest-first        1  1.00    0.00  0.00     0.00%    2.00    100.00%  missed

    Shortage limit: 1.00 customers turned away in an average season.
    Recommended: "early", sold oldest-first. None that meets the limit wastes less.

    """

  expect_report(input, stdout)
}

test "ripening may be given as running totals" with scenarios {
  input = """
    season: 4 weeks
    window: 2 weeks
    shortage limit: 90%
    ripe by age 1: 25%
    ripe by age 2: 70%
    ripe by age 3: 100%
    unripe at age 2: 2
    ready with 2 weeks left: 1
    orders: 0 at 50%, 1 at 50%
    rules: oldest-first, freshest-first
    schedule one a week: 1, repeated
    """

  stdout = """
                                Brought                        Chance  Turned  Chance of
    Schedule    Rule                 in  Sold  Wasted  Left  of waste    away   shortage  Limit
    one a week  oldest-first          7  1.92    2.23  2.84    96.55%    0.08      7.77%  met
    one a week  freshest-first        7  1.85    2.46  2.69    99.55%    0.15     14.70%  met

    Shortage limit: a 90.00% chance of turning anyone away during the season.
    Recommended: "one a week", sold oldest-first. None that meets the limit wastes less.
    It leaves more wheels than it sells. Leftovers cost nothing unless you add "leftovers: wasted".

    """

  expect_report(input, stdout)
}

test "running totals may stay level, and apply to older stock" with scenarios {
  input = """
    season: 2 weeks
    window: 1 weeks
    shortage limit: 100%
    ripe by age 1: 1/3
    ripe by age 2: 1/3
    ripe by age 3: 50%
    ripe by age 4: 100%
    unripe at age 2: 1
    orders: 1 at 100%
    rules: oldest-first
    schedule none: 0
    """

  stdout = """
    "none", sold oldest-first, exactly:
      brought in          1
      sold                1/4
      wasted              0
      left                3/4
      chance of waste     0
      turned away         7/4
      chance of shortage  1

                            Brought                        Chance  Turned  Chance of
    Schedule  Rule               in  Sold  Wasted  Left  of waste    away   shortage  Limit
    none      oldest-first        1  0.25    0.00  0.75     0.00%    1.75    100.00%  met

    Shortage limit: a 100.00% chance of turning anyone away during the season.
    Recommended: "none", sold oldest-first. None that meets the limit wastes less.
    It leaves more wheels than it sells. Leftovers cost nothing unless you add "leftovers: wasted".

    """

  expect_report(input, stdout, options: "--exact")
}

test "running totals that can't be right exit with 2" with scenarios {
  cellar = """
    season: 4 weeks
    window: 2 weeks
    shortage limit: 50%
    orders: 1 at 100%
    schedule steady: 1, repeated
    """

  (lines, message) = each(
    (
      "ripe by age 1: 45%\nripe by age 2: 30%\nripe by age 3: 100%",
      "line 7: this is less than the share that's ripe by age 1, which it has to include",
    ),
    (
      "ripe by age 1: 25%\nripening at age 2: 100%",
      "line 7: a file can't have both \"ripening at age\" and \"ripe by age\" lines",
    ),
    (
      "ripe by age 1: 25%\nripe by age 2: 100%\nripe by age 3: 100%",
      "line 8: 100% are already ripe by age 2, so that has to be the last age",
    ),
  )

  expect run_on("{cellar}\n{lines}") == refused(message)
}

test "wasted leftovers count in the last week, and in the recommendation" with scenarios {
  input = """
    season: 3 weeks
    window: 2 weeks
    shortage limit: 50%
    ripening at age 1: 50%
    ripening at age 2: 100%
    unripe at age 1: 2
    ready with 2 weeks left: 3
    orders: 1 at 50%, 2 at 50%
    rules: oldest-first
    leftovers: wasted
    schedule steady: 2, repeated
    schedule wind down: 2
    """

  stdout = """
    "steady", sold oldest-first, up to the end of each week:
          Brought                        Chance  Turned  Chance of
    Week       in  Sold  Wasted  Left  of waste    away   shortage
       1        7  1.50    0.00  5.50     0.00%    0.00      0.00%
       2        9  3.00    1.06  4.94    68.75%    0.00      0.00%
       3       11  4.50    6.50  0.00   100.00%    0.00      0.00%

    "wind down", sold oldest-first, up to the end of each week:
          Brought                        Chance  Turned  Chance of
    Week       in  Sold  Wasted  Left  of waste    away   shortage
       1        7  1.50    0.00  5.50     0.00%    0.00      0.00%
       2        7  3.00    1.06  2.94    68.75%    0.00      0.00%
       3        7  4.50    2.50  0.00   100.00%    0.00      0.00%

                             Brought                        Chance  Turned  Chance of
    Schedule   Rule               in  Sold  Wasted  Left  of waste    away   shortage  Limit
    steady     oldest-first       11  4.50    6.50  0.00   100.00%    0.00      0.00%  met
    wind down  oldest-first        7  4.50    2.50  0.00   100.00%    0.00      0.00%  met

    Wheels left after the last week count as waste.
    Shortage limit: a 50.00% chance of turning anyone away during the season.
    Recommended: "wind down", sold oldest-first. None that meets the limit wastes less.

    """

  expect_report(input, stdout, options: "--weekly")
}

test "each rule gets its own choice, which competes with the plain schedules" with scenarios {
  input = """
    season: 6 weeks
    window: 2 weeks
    shortage limit: 30%
    ripening at age 1: 50%
    ripening at age 2: 100%
    unripe at age 1: 2
    ready with 2 weeks left: 3
    orders: 1 at 50%, 2 at 50%
    rules: oldest-first, freshest-first
    schedule three a week: 3, repeated
    schedule standing: 0-4, repeated
    """

  stdout = """
                                  Brought                        Chance  Turned  Chance of
    Schedule      Rule                 in  Sold  Wasted  Left  of waste    away   shortage  Limit
    three a week  oldest-first         23  9.00    6.57  7.43   100.00%    0.00      0.00%  met
    three a week  freshest-first       23  8.99    7.94  6.07   100.00%    0.01      0.98%  met
    standing      oldest-first         17  9.00    3.31  4.69    99.44%    0.00      0.00%  met
    standing      freshest-first       17  8.75    4.53  3.72   100.00%    0.25     22.73%  met

    "standing", sold oldest-first, is best as: 2, repeated
    "standing", sold freshest-first, is best as: 2, repeated

    Shortage limit: a 30.00% chance of turning anyone away during the season.
    Recommended: "standing", sold oldest-first. None that meets the limit wastes less.

    """

  expect_report(input, stdout)
}

test "--exact shows the choice's figures" with scenarios {
  input = """
    season: 5 weeks
    window: 2 weeks
    shortage limit: 0.5 customers
    ripening at age 0: 0%
    ripening at age 1: 50%
    ripening at age 2: 100%
    ready with 2 weeks left: 2
    orders: 1 at 50%, 2 at 50%
    orders in week 4: 3 at 50%, 4 at 50%
    rules: oldest-first
    schedule feast: 1 0-3 1-4 0-4 0-2, at age 1
    """

  stdout = """
    "feast", sold oldest-first, exactly:
      brought in          11
      sold                73883/8192
      wasted              129/512
      left                14165/8192
      chance of waste     477/2048
      turned away         3941/8192
      chance of shortage  3167/8192

                            Brought                        Chance  Turned  Chance of
    Schedule  Rule               in  Sold  Wasted  Left  of waste    away   shortage  Limit
    feast     oldest-first       11  9.02    0.25  1.73    23.29%    0.48     38.66%  met

    "feast", sold oldest-first, is best as: 1 1 4 1 2, at age 1

    Shortage limit: 0.50 customers turned away in an average season.
    Recommended: "feast", sold oldest-first. None that meets the limit wastes less.

    """

  expect_report(input, stdout, options: "--exact")
}

test "if no choice meets the limit, the row is for the top of every range" with scenarios {
  input = """
    season: 4 weeks
    window: 2 weeks
    shortage limit: 4%
    ripening at age 1: 50%
    ripening at age 2: 100%
    ready with 2 weeks left: 3
    orders: 1 at 50%, 2 at 50%
    rules: oldest-first
    schedule fortnightly: 1-3 0-1, repeated
    schedule fixed: 2-2, at age 1
    """

  stdout = """
                               Brought                        Chance  Turned  Chance of
    Schedule     Rule               in  Sold  Wasted  Left  of waste    away   shortage  Limit
    fortnightly  oldest-first       11  5.96    0.89  4.15    60.94%    0.04      4.49%  missed
    fixed        oldest-first        5  3.84    1.16  0.00    75.00%    2.16    100.00%  missed

    "fortnightly", sold oldest-first, misses the limit even as: 3 1, repeated
    "fixed", sold oldest-first, misses the limit even as: 2, at age 1

    Shortage limit: a 4.00% chance of turning anyone away during the season.
    No schedule meets the limit.

    """

  expect_report(input, stdout, exit_code: 1)
}

test "a complete tie goes to the smaller count at the first place that differs" with scenarios {
  input = """
    season: 3 weeks
    window: 3 weeks
    shortage limit: 0.0 customers
    ripening at age 0: 100%
    orders: 1 at 100%
    rules: oldest-first
    schedule open: 0-3 0-3 0-3
    schedule all at once: 3
    """

  stdout = """
                               Brought                        Chance  Turned  Chance of
    Schedule     Rule               in  Sold  Wasted  Left  of waste    away   shortage  Limit
    open         oldest-first        3  3.00    0.00  0.00     0.00%    0.00      0.00%  met
    all at once  oldest-first        3  3.00    0.00  0.00     0.00%    0.00      0.00%  met

    "open", sold oldest-first, is best as: 1 1 1

    Shortage limit: 0.00 customers turned away in an average season.
    Recommended: "open", sold oldest-first. None that meets the limit wastes less.

    """

  expect_report(input, stdout)
}

test "a search goes by the figures with the leftovers wasted" with scenarios {
  input = """
    season: 5 weeks
    window: 2 weeks
    shortage limit: 40%
    ripening at age 1: 50%
    ripening at age 2: 100%
    unripe at age 1: 2
    ready with 2 weeks left: 3
    orders: 1 at 50%, 2 at 50%
    rules: oldest-first
    leftovers: wasted
    schedule open: 0-3 0-3 0-3 0-6
    """

  stdout = """
                            Brought                        Chance  Turned  Chance of
    Schedule  Rule               in  Sold  Wasted  Left  of waste    away   shortage  Limit
    open      oldest-first        9  7.17    1.83  0.00    90.43%    0.33     29.10%  met

    "open", sold oldest-first, is best as: 0 3 1 0

    Wheels left after the last week count as waste.
    Shortage limit: a 40.00% chance of turning anyone away during the season.
    Recommended: "open", sold oldest-first. None that meets the limit wastes less.

    """

  expect_report(input, stdout)
}

test "a rule for a crowded shelf competes for the recommendation" with scenarios {
  input = """
    {camembert()}
    rules: freshest-first, oldest-first above 4, oldest-first above 3
    schedule for Easter: 2 2 2 3 3 3 2 2
    """

  stdout = """
                                      Brought                         Chance  Turned  Chance of
    Schedule    Rule                       in   Sold  Wasted  Left  of waste    away   shortage  Limit
    for Easter  freshest-first             27  19.87    5.82  1.31    99.99%    1.23     66.91%  missed
    for Easter  oldest-first above 4       27  20.99    3.11  2.91    95.21%    0.11      8.08%  met
    for Easter  oldest-first above 3       27  21.06    2.58  3.36    86.71%    0.04      3.24%  met

    Shortage limit: a 25.00% chance of turning anyone away during the season.
    Recommended: "for Easter", sold oldest-first above 3. None that meets the limit wastes less.

    """

  expect_report(input, stdout)
}

test "the shelf is crowded only with more ready wheels than the number" with scenarios {
  input = """
    season: 2 weeks
    window: 3 weeks
    shortage limit: 0%
    ripening at age 1: 100%
    unripe at age 1: 2
    ready with 1 week left: 2
    orders: 2 at 100%
    rules: oldest-first above 4, oldest-first above 3
    schedule once: 3
    """

  stdout = """
    "once", sold oldest-first above 4, up to the end of each week:
          Brought                        Chance  Turned  Chance of
    Week       in  Sold  Wasted  Left  of waste    away   shortage
       1        7  2.00    2.00  3.00   100.00%    0.00      0.00%
       2        7  4.00    2.00  1.00   100.00%    0.00      0.00%

    "once", sold oldest-first above 3, up to the end of each week:
          Brought                        Chance  Turned  Chance of
    Week       in  Sold  Wasted  Left  of waste    away   shortage
       1        7  2.00    0.00  5.00     0.00%    0.00      0.00%
       2        7  4.00    0.00  3.00     0.00%    0.00      0.00%

                                    Brought                        Chance  Turned  Chance of
    Schedule  Rule                       in  Sold  Wasted  Left  of waste    away   shortage  Limit
    once      oldest-first above 4        7  4.00    2.00  1.00   100.00%    0.00      0.00%  met
    once      oldest-first above 3        7  4.00    0.00  3.00     0.00%    0.00      0.00%  met

    Shortage limit: a 0.00% chance of turning anyone away during the season.
    Recommended: "once", sold oldest-first above 3. None that meets the limit wastes less.

    """

  expect_report(input, stdout, options: "--weekly")
}

test "each mixture's shelf is counted afresh each week" with scenarios {
  input = """
    season: 3 weeks
    window: 2 weeks
    shortage limit: 1.0 customers
    ripening at age 0: 50%
    ripening at age 1: 100%
    ready with 1 week left: 1
    orders: 1 at 50%, 2 at 50%
    rules: oldest-first above 2
    schedule steady: 2, repeated
    """

  stdout = """
    "steady", sold oldest-first above 2, exactly:
      brought in          7
      sold                2183/512
      wasted              139/256
      left                1123/512
      chance of waste     31/64
      turned away         121/512
      chance of shortage  121/512

                                    Brought                        Chance  Turned  Chance of
    Schedule  Rule                       in  Sold  Wasted  Left  of waste    away   shortage  Limit
    steady    oldest-first above 2        7  4.26    0.54  2.19    48.44%    0.24     23.63%  met

    Shortage limit: 1.00 customers turned away in an average season.
    Recommended: "steady", sold oldest-first above 2. None that meets the limit wastes less.

    """

  expect_report(input, stdout, options: "--exact")
}

test "above 0 has the row of oldest-first, and above 65535 that of freshest-first" with scenarios {
  input = """
    season: 3 weeks
    window: 2 weeks
    shortage limit: 1.0 customers
    ripening at age 0: 50%
    ripening at age 1: 100%
    ready with 1 week left: 1
    orders: 1 at 50%, 2 at 50%
    rules: oldest-first above 65535, freshest-first, oldest-first above 0, oldest-first
    schedule steady: 2, repeated
    """

  stdout = """
                                        Brought                        Chance  Turned  Chance of
    Schedule  Rule                           in  Sold  Wasted  Left  of waste    away   shortage  Limit
    steady    oldest-first above 65535        7  4.16    1.13  1.72    80.47%    0.34     32.03%  met
    steady    freshest-first                  7  4.16    1.13  1.72    80.47%    0.34     32.03%  met
    steady    oldest-first above 0            7  4.31    0.29  2.40    25.00%    0.19     18.95%  met
    steady    oldest-first                    7  4.31    0.29  2.40    25.00%    0.19     18.95%  met

    Shortage limit: 1.00 customers turned away in an average season.
    Recommended: "steady", sold oldest-first above 0. None that meets the limit wastes less.

    """

  expect_report(input, stdout)
}

test "a rule for a crowded shelf works with wasted leftovers" with scenarios {
  input = """
    season: 3 weeks
    window: 2 weeks
    shortage limit: 10%
    ripening at age 0: 50%
    ripening at age 1: 100%
    ready with 1 week left: 1
    orders: 1 at 50%, 2 at 50%
    rules: oldest-first above 2, oldest-first above 3
    leftovers: wasted
    schedule steady: 2, repeated
    schedule early: 3 1
    """

  stdout = """
                                    Brought                        Chance  Turned  Chance of
    Schedule  Rule                       in  Sold  Wasted  Left  of waste    away   shortage  Limit
    steady    oldest-first above 2        7  4.26    2.74  0.00   100.00%    0.24     23.63%  missed
    steady    oldest-first above 3        7  4.16    2.84  0.00   100.00%    0.34     32.03%  missed
    early     oldest-first above 2        5  4.21    0.79  0.00    63.28%    0.29     28.91%  missed
    early     oldest-first above 3        5  3.92    1.08  0.00    81.25%    0.58     49.22%  missed

    Wheels left after the last week count as waste.
    Shortage limit: a 10.00% chance of turning anyone away during the season.
    No schedule meets the limit.

    """

  expect_report(input, stdout, exit_code: 1)
}

test "a mistake in a rule for a crowded shelf exits with 2" with scenarios {
  cellar = """
    season: 3 weeks
    window: 2 weeks
    shortage limit: 50%
    ripening at age 0: 100%
    orders: 1 at 100%
    schedule steady: 1, repeated
    """

  expected = "expected oldest-first or freshest-first, or oldest-first above a number, but found"
  twice = "oldest-first above 4, freshest-first, oldest-first above 04"
  expect run_on("{cellar}\nrules: {twice}")
    == refused("line 7: oldest-first above 4 is listed twice")

  for rule in ["oldest-first above", "freshest-first above 4"] {
    expect run_on("{cellar}\nrules: {rule}") == refused("line 7: {expected} \"{rule}\"")
  }
}

const ten_weeks = """
  season: 10 weeks
  window: 2 weeks
  shortage limit: 20%
  ripening at age 1: 100%
  orders: 1 at 50%, 2 at 50%
  """

test "a backwards range exits with 2" with scenarios {
  expect run_on("{ten_weeks}\nschedule open: 2 3-1 2")
    == refused("line 6: expected the smaller count first, but found \"3-1\"")
}

test "too many choices exit with 4, before any schedule is followed" with scenarios {
  open = "schedule open: 0-9 0-9 0-9 0-9 0-9 0-10"
  vast = "ripening at age 0: 50%\nschedule vast: 60000"
  stderr = "wheels: schedule \"open\" has too many choices: a search can have up to 1,000,000. "
    + "Try fewer ranges, or narrower ones\n"

  expect run_on(each("{ten_weeks}\n{open}", "{ten_weeks}\n{vast}\n{open}"))
    == CommandResult { exit_code: 4, stderr }
}

test "if no schedule meets the limit, it says so and exits with 1" with scenarios {
  outcome = run_on(one_week.replace("40%", "0.3 customers"))
  expect outcome.exit_code == 1
  expect outcome.stdout.ends_with("""
    Shortage limit: 0.30 customers turned away in an average season.
    No schedule meets the limit.

    """)
}

test "input that can't be used exits with 2" with scenarios {
  with_tool(() => {
    expect run_command("x") == refused("\"x\": no such file or folder")
    expect run_command("-") == refused("a line such as \"season: 12 weeks\" is missing")
    expect run_command("-", input: "\nwindow: 3")
      == refused("line 2: expected a time such as \"3 weeks\", but found \"3\"")

    scenarios.write_file("latin1", [u8(0xe9)])
    expect run_command("latin1") == refused("the cellar file isn't UTF-8 text")
    expect run_command("").exit_code == 2
  })
}

test "a cellar that's too large exits with 4, and no part of its report is printed" with scenarios {
  input = """
    season: 6 weeks
    window: 4 weeks
    shortage limit: 100%
    ripening at age 0: 1/3
    ripening at age 1: 1/3
    ripening at age 2: 1/3
    ripening at age 3: 100%
    orders: 1 at 50%, 2 at 50%
    schedule small: 1, repeated
    schedule vast: 0 60000, repeated
    """

  stderr = """
    wheels: the cellar is too large to follow in 4 GB of memory: schedule "vast" reached week 2.
    Try fewer wheels, fewer ripening ages or a shorter window, or else fewer schedules or a shorter
    season
    """.replace("\n", " ")

  expect run_on(input, each("", "--weekly --exact"))
    == CommandResult { exit_code: 4, stderr: "{stderr}\n" }
}

// This search takes minutes.
const long_search = "0-4 0-4 0-4 0-4 0-4 0-4 0-4 0-4"

const wasteful_camembert = """
  {camembert()}
  leftovers: wasted
  rules: oldest-first
  """

fn expect_too_large(schedules: Str, named: Str) {
  outcome = run_on("{wasteful_camembert}\n{schedules}")
  expect outcome.exit_code == 4 and outcome.stdout == ""
  expect outcome.stderr.contains("too large to follow in 4 GB of memory: schedule \"{named}\"")
}

test "a plain schedule that's too large is refused without waiting for a search" with scenarios {
  typo = "schedule typo: 20000, repeated"
  others = "schedule open: {long_search}\nschedule two: 2, repeated"
  expect_too_large(each("{typo}\n{others}", "{others}\n{typo}"), named: "typo")
}

type Neighbor = small | long_search | large_search | large
type Neighbors = List<Neighbor> where it.size <= 6

test "the first plain schedule that's too large is named at once, whatever is around it" (
  before: Neighbors,
  after: Neighbors,
) with scenarios {
  set_time_limit(120s)
  listed = before + [Neighbor.large] + after
  lines = List.filled_by(listed.size, at => {
    counts = match listed[at] {
      :small => "1"
      :long_search => long_search
      :large_search => "20000-20001"
      :large => "20000"
    }

    "schedule s{at}: {counts}"
  })

  first = listed.find(:large) else panic("one was put in")
  expect_too_large(lines.join("\n"), named: "s{first}")
}

test "a schedule isn't lost in the comment above it" with scenarios {
  input = "{one_week}\n# A better one.{each("\r", "\u{2028}")}schedule four: 4"
  expect run_on(input)
    == refused("line 11: this line has an unusual line break in it, where a plain one is needed")
}

// Changes one byte of the example, or cuts the file there. Only its reading is tried, since a
// changed digit can make a stock that takes long to follow.
test "a damaged file is read or refused, and never causes a panic" (position: u16, new_byte: u8?) {
  var input = copy camembert_file
  index = Int(position) % input.size
  if new_byte is some(byte) { input[index] = byte } else { input.truncate(index) }
  _ = cellar_file.parse(input.utf8_lossy()) catch Mistake(mistake) {
    expect not mistake.reason.is_empty()
  }
}

test "a reader that goes away ends the tool with 141" with scenarios {
  with_tool(() => {
    process = start_command("cellar")
    process.close_output()
    expect process.wait_for_exit(1m) == 141
  })
}
