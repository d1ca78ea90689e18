// These tests run the real main on a simulated machine, for its options, streams and exit codes.
// With the same helpers, the files named *_report.tests compare whole reports, and refusal.tests
// tries the cellar files that get none.
import server/scenarios { CommandResult, run_command, start_command }

// Each wheel is ripe in its only week with a chance of a half, and then 0 or 2 customers come.
pub const one_week = """
  season: 1 week
  window: 1 week
  shortage limit: 40%
  ripening at age 0: 50%
  ripening at age 1: 100%
  orders: 0 at 50%, 2 at 50%
  rules: oldest-first
  schedule one: 1
  schedule two: 2
  schedule three: 3
  """

// Runs a test's commands on a machine whose file "cellar" has the text above.
fn with_tool(scene: fn()) {
  scenarios.run(main, autostart: false, files: [("cellar", one_week)], scene)
}

// Runs the command with a cellar file on its standard input.
pub fn run_on(input: Str, options: Str = "") -> CommandResult {
  var outcome = CommandResult {}
  with_tool(() => { outcome = run_command("- {options}", input: input) })
  outcome
}

pub fn expect_report(input: Str, stdout: Str, options: Str = "", exit_code: u8 = 0) {
  expect run_on(input, options) == CommandResult { exit_code, stdout }
}

pub fn refused(message: Str) -> CommandResult {
  CommandResult { exit_code: 2, stderr: "wheels: {message}\n" }
}

test "a file or standard input gives the report that was worked out by hand" with scenarios {
  stdout = """
                            Brought                        Chance  Turned  Chance of
    Schedule  Rule               in  Sold  Wasted  Left  of waste    away   shortage  Limit
    one       oldest-first        1  0.25    0.25  0.50    25.00%    0.75     50.00%  missed
    two       oldest-first        2  0.50    0.50  1.00    37.50%    0.50     37.50%  met
    three     oldest-first        3  0.69    0.81  1.50    50.00%    0.31     25.00%  met

    Shortage limit: a 40.00% chance of turning anyone away during the season.
    Recommended: "two", sold oldest-first. None that meets the limit wastes less.
    It leaves more wheels than it sells. Leftovers cost nothing unless you add "leftovers: wasted".

    """

  with_tool(() => {
    expect run_command("cellar") == CommandResult { stdout }
    expect run_command("-", input: one_week) == CommandResult { stdout }
  })
}

test "--exact shows the fractions before the usual report" with scenarios {
  with_tool(() => {
    expect run_command("cellar --exact").stdout.ends_with("""
      "three", sold oldest-first, exactly:
        brought in          3
        sold                11/16
        wasted              13/16
        left                3/2
        chance of waste     1/2
        turned away         5/16
        chance of shortage  1/4

      {run_command("cellar").stdout}
      """)
  })
}

test "--weekly shows the running totals" with scenarios {
  two_weeks = one_week.replace("season: 1 week", "season: 2 weeks")
  expect run_on(two_weeks, "--weekly").stdout.starts_with("""
    "one", sold oldest-first, up to the end of each week:
          Brought                        Chance  Turned  Chance of
    Week       in  Sold  Wasted  Left  of waste    away   shortage
       1        1  0.25    0.25  0.50    25.00%    0.75     50.00%
       2        1  0.50    0.50  0.00    50.00%    1.50     75.00%

    "two",
    """)
}

// One customer comes in week 1, and one or two in week 2. Freshest-first sells the fresh wheel
// first, and loses the other. Every plan meets the limit after week 1, but only one at the end.
const two_rules = """
  season: 2 weeks
  window: 2 weeks
  shortage limit: 0.5 customers
  ripening at age 0: 100%
  ready with 1 week left: 1
  orders in week 1: 1 at 100%
  orders in week 2: 1 at 2/3, 2 at 1/3
  schedule one: 1
  """

test "each rule is reported under its own name, and judged on the whole season" with scenarios {
  stdout = """
    "one", sold oldest-first, up to the end of each week:
          Brought                        Chance  Turned  Chance of
    Week       in  Sold  Wasted  Left  of waste    away   shortage
       1        2  1.00    0.00  1.00     0.00%    0.00      0.00%
       2        2  2.00    0.00  0.00     0.00%    0.33     33.33%

    "one", sold oldest-first, exactly:
      brought in          2
      sold                2
      wasted              0
      left                0
      chance of waste     0
      turned away         1/3
      chance of shortage  1/3

    "one", sold freshest-first, up to the end of each week:
          Brought                        Chance  Turned  Chance of
    Week       in  Sold  Wasted  Left  of waste    away   shortage
       1        2  1.00    1.00  0.00   100.00%    0.00      0.00%
       2        2  1.00    1.00  0.00   100.00%    1.33    100.00%

    "one", sold freshest-first, exactly:
      brought in          2
      sold                1
      wasted              1
      left                0
      chance of waste     1
      turned away         4/3
      chance of shortage  1

                              Brought                        Chance  Turned  Chance of
    Schedule  Rule                 in  Sold  Wasted  Left  of waste    away   shortage  Limit
    one       oldest-first          2  2.00    0.00  0.00     0.00%    0.33     33.33%  met
    one       freshest-first        2  1.00    1.00  0.00   100.00%    1.33    100.00%  missed

    Shortage limit: 0.50 customers turned away in an average season.
    Recommended: "one", sold oldest-first. None that meets the limit wastes less.

    """

  expect_report(two_rules, stdout, options: "--weekly --exact")
}

test "if no schedule meets the limit, it says so and exits with 1" with scenarios {
  outcome = run_on(one_week.replace("40%", "0.3 customers"))
  expect outcome.exit_code == 1
  expect outcome.stdout.ends_with("""
    Shortage limit: 0.30 customers turned away in an average season.
    No schedule meets the limit.

    """)
}

test "input that can't be used exits with 2" with scenarios {
  with_tool(() => {
    expect run_command("x") == refused("\"x\": no such file or folder")
    expect run_command("-") == refused("a line such as \"season: 12 weeks\" is missing")
    expect run_command("-", input: "\nwindow: 3")
      == refused("line 2: expected a time such as \"3 weeks\", but found \"3\"")

    scenarios.write_file("latin1", [u8(0xe9)])
    expect run_command("latin1") == refused("the cellar file isn't UTF-8 text")
    expect run_command("").exit_code == 2
  })
}

test "a reader that goes away ends the tool with 141" with scenarios {
  with_tool(() => {
    process = start_command("cellar")
    process.close_output()
    expect process.wait_for_exit(1m) == 141
  })
}

test "standard input may come from Windows, and have accents in its names" with scenarios {
  input = """
    # Crottin
    season: 2 weeks
    window: 2 weeks
    shortage limit: 1/8
    ripening at age 0: 50%
    ripening at age 1: 100%
    orders: 1 at 100%
    rules: oldest-first
    schedule Noël: 2
    schedule Pâques: 3
    schedule été: 4

    """

  stdout = """
                            Brought                        Chance  Turned  Chance of
    Schedule  Rule               in  Sold  Wasted  Left  of waste    away   shortage  Limit
    Noël      oldest-first        2  1.75    0.00  0.25     0.00%    0.25     25.00%  missed
    Pâques    oldest-first        3  1.88    0.13  1.00    12.50%    0.13     12.50%  met
    été       oldest-first        4  1.94    0.38  1.69    31.25%    0.06      6.25%  met

    Shortage limit: a 12.50% chance of turning anyone away during the season.
    Recommended: "Pâques", sold oldest-first. None that meets the limit wastes less.

    """

  expect_report("\u{feff}" + input.replace("\n", "\r\n"), stdout)
}
