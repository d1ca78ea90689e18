// What the tests of several modules share.
import ./cellar_file
import ./comparison { Comparison }
import ./memory
import ./schedule { PlainSchedule, Schedule }

// Returns the cellar of examples/camembert.txt, with no schedules.
pub fn camembert(limit: Str = "25%") -> Text {
  """
    season: 10 weeks
    window: 3 weeks
    shortage limit: {limit}
    ripening at age 1: 25%
    ripening at age 2: 60%
    ripening at age 3: 100%
    unripe at age 1: 2
    unripe at age 2: 2
    ready with 2 weeks left: 2
    ready with 3 weeks left: 2
    orders: 1 at 30%, 2 at 50%, 3 at 20%
    orders in week 8: 3 at 1/3, 4 at 1/3, 5 at 1/3
    """
}

pub const camembert_file: [u8] = embed "../examples/camembert.txt"

test "the tests' Camembert cellar is the example's" {
  example = cellar_file.parse(camembert_file.utf8_lossy())
  ours = cellar_file.parse("{camembert()}\nschedule any: 1")
  expect ours.season == example.season and ours.limit == example.limit
}

// Compares these schedules, which are called s0, s1 and so on, in a cellar that has none.
pub fn compared(cellar: Str, schedules: [Text], room: Int = memory.limit) -> Comparison {
  lines = List.filled_by(schedules.size, at => "schedule s{at}: {schedules[at]}")
  comparison.compare(cellar_file.parse("{cellar}\n{lines.join("\n")}", room))
}

pub fn as_plain(schedule: Schedule) -> PlainSchedule {
  :plain(counts) = schedule.counts else panic("it has no ranges")
  schedule.with_counts(counts)
}
