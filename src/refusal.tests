// Cellar files that get no report: first those with a mistake, and then those that are too large.
import server/scenarios { CommandResult }
import ./cellar_file { Mistake }
import ./helpers { camembert, camembert_file }
import ./main { one_week, refused, run_on }

test "running totals that can't be right exit with 2" with scenarios {
  cellar = """
    season: 4 weeks
    window: 2 weeks
    shortage limit: 50%
    orders: 1 at 100%
    schedule steady: 1, repeated
    """

  (lines, message) = each(
    (
      "ripe by age 1: 45%\nripe by age 2: 30%\nripe by age 3: 100%",
      "line 7: this is less than the share that's ripe by age 1, which it has to include",
    ),
    (
      "ripe by age 1: 25%\nripening at age 2: 100%",
      "line 7: a file can't have both \"ripening at age\" and \"ripe by age\" lines",
    ),
    (
      "ripe by age 1: 25%\nripe by age 2: 100%\nripe by age 3: 100%",
      "line 8: 100% are already ripe by age 2, so that has to be the last age",
    ),
  )

  expect run_on("{cellar}\n{lines}") == refused(message)
}

test "a mistake in a rule for a crowded shelf exits with 2" with scenarios {
  cellar = """
    season: 3 weeks
    window: 2 weeks
    shortage limit: 50%
    ripening at age 0: 100%
    orders: 1 at 100%
    schedule steady: 1, repeated
    """

  expected = "expected oldest-first or freshest-first, or oldest-first above a number, but found"
  twice = "oldest-first above 4, freshest-first, oldest-first above 04"
  expect run_on("{cellar}\nrules: {twice}")
    == refused("line 7: oldest-first above 4 is listed twice")

  for rule in ["oldest-first above", "freshest-first above 4"] {
    expect run_on("{cellar}\nrules: {rule}") == refused("line 7: {expected} \"{rule}\"")
  }
}

const ten_weeks = """
  season: 10 weeks
  window: 2 weeks
  shortage limit: 20%
  ripening at age 1: 100%
  orders: 1 at 50%, 2 at 50%
  """

test "a backwards range exits with 2" with scenarios {
  expect run_on("{ten_weeks}\nschedule open: 2 3-1 2")
    == refused("line 6: expected the smaller count first, but found \"3-1\"")
}

test "a schedule isn't lost in the comment above it" with scenarios {
  input = "{one_week}\n# A better one.{each("\r", "\u{2028}")}schedule four: 4"
  expect run_on(input)
    == refused("line 11: this line has an unusual line break in it, where a plain one is needed")
}

// Changes one byte of the example, or cuts the file there. Only its reading is tried, since a
// changed digit can make a stock that takes long to follow.
test "a damaged file is read or refused, and never causes a panic" (position: u16, new_byte: u8?) {
  var input = copy camembert_file
  index = Int(position) % input.size
  if new_byte is some(byte) { input[index] = byte } else { input.truncate(index) }
  _ = cellar_file.parse(input.utf8_lossy()) catch Mistake(mistake) {
    expect not mistake.reason.is_empty()
  }
}

test "too many choices exit with 4, before any schedule is followed" with scenarios {
  open = "schedule open: 0-9 0-9 0-9 0-9 0-9 0-10"
  vast = "ripening at age 0: 50%\nschedule vast: 60000"
  stderr = "wheels: schedule \"open\" has too many choices: a search can have up to 1,000,000. "
    + "Try fewer ranges, or narrower ones\n"

  expect run_on(each("{ten_weeks}\n{open}", "{ten_weeks}\n{vast}\n{open}"))
    == CommandResult { exit_code: 4, stderr }
}

test "a cellar that's too large exits with 4, and no part of its report is printed" with scenarios {
  input = """
    season: 6 weeks
    window: 4 weeks
    shortage limit: 100%
    ripening at age 0: 1/3
    ripening at age 1: 1/3
    ripening at age 2: 1/3
    ripening at age 3: 100%
    orders: 1 at 50%, 2 at 50%
    schedule small: 1, repeated
    schedule vast: 0 60000, repeated
    """

  stderr = """
    wheels: the cellar is too large to follow in 4 GB of memory: schedule "vast" reached week 2.
    Try fewer wheels, fewer ripening ages or a shorter window, or else fewer schedules or a shorter
    season
    """.replace("\n", " ")

  expect run_on(input, each("", "--weekly --exact"))
    == CommandResult { exit_code: 4, stderr: "{stderr}\n" }
}

// This search takes minutes.
const long_search = "0-4 0-4 0-4 0-4 0-4 0-4 0-4 0-4"

const wasteful_camembert = """
  {camembert()}
  leftovers: wasted
  rules: oldest-first
  """

fn expect_too_large(schedules: Str, named: Str) {
  outcome = run_on("{wasteful_camembert}\n{schedules}")
  expect outcome.exit_code == 4 and outcome.stdout == ""
  expect outcome.stderr.contains("too large to follow in 4 GB of memory: schedule \"{named}\"")
}

test "a plain schedule that's too large is refused without waiting for a search" with scenarios {
  typo = "schedule typo: 20000, repeated"
  others = "schedule open: {long_search}\nschedule two: 2, repeated"
  expect_too_large(each("{typo}\n{others}", "{others}\n{typo}"), named: "typo")
}

type Neighbor = small | long_search | large_search | large
type Neighbors = List<Neighbor> where it.size <= 6

test "the first plain schedule that's too large is named at once, whatever is around it" (
  before: Neighbors,
  after: Neighbors,
) with scenarios {
  set_time_limit(120s)
  listed = before + [Neighbor.large] + after
  lines = List.filled_by(listed.size, at => {
    counts = match listed[at] {
      :small => "1"
      :long_search => long_search
      :large_search => "20000-20001"
      :large => "20000"
    }

    "schedule s{at}: {counts}"
  })

  first = listed.find(:large) else panic("one was put in")
  expect_too_large(lines.join("\n"), named: "s{first}")
}

const six_weeks = """
  season: 6 weeks
  window: 2 weeks
  shortage limit: 20%
  ripening at age 0: 50%
  ripening at age 1: 100%
  orders: 1 at 50%, 2 at 50%
  """

test "of several faults in a file, the one that comes first by its kind is named" with scenarios {
  too_large = "schedule heap: 60000-60001\nschedule small: 1\nschedule slip: 0 60000"
  too_many = "schedule slip: 60000\nschedule open: 0-1000 0-999"
  (schedules, exit_code, message) = each(
    ("{too_large}\nschedule worse slip: 60000", 4, "\"slip\" reached week 2"),
    (too_many, 4, "\"open\" has too many choices"),
    ("{too_many}\nschedule old: 1, at age 2", 2, "line 9"),
  )

  outcome = run_on("{six_weeks}\n{schedules}")
  expect outcome.exit_code == exit_code and outcome.stdout == ""
  expect outcome.stderr.contains(message)
}
