// These give small cellars a small room. slow/memory.sh tries the real limit.
import ./cellar_file
import ./comparison { Comparison }
import ./helpers { as_plain, compared }

fn uncertain(shortage_limit: Str = "100%") -> Text {
  """
    season: 5 weeks
    window: 3 weeks
    shortage limit: {shortage_limit}
    ripening at age 0: 25%
    ripening at age 1: 60%
    ripening at age 2: 100%
    orders: 0 at 30%, 1 at 70%
    """
}

const crowded = "\nrules: oldest-first above 2, oldest-first above 65535"

fn sure(weeks: Int = 100, orders: Str = "orders: 1 at 100%") -> Text {
  """
    season: {weeks} weeks
    window: 1 week
    shortage limit: 100%
    ripening at age 0: 100%
    {orders}
    """
}

fn expect_same(one: Comparison, other: Comparison) {
  expect one.recommended == other.recommended
  expect one.plans.map(plan => (plan.schedule_name, plan.rule, plan.choice, plan.weeks))
    == other.plans.map(plan => (plan.schedule_name, plan.rule, plan.choice, plan.weeks))
}

type Few = Int where 0 <= it <= 2
type Kilobytes = Int where 0 <= it <= 300

test "whatever the room, the comparison is whole and exact, or there's none" (
  deliveries: [(Few, Few); 3],
  kilobytes: Kilobytes,
) {
  set_time_limit(120s)
  schedules = deliveries.map(((one, other)) => "{one} {other}, repeated")
  found = compared(uncertain(), schedules, room: kilobytes * 1000) catch TooLarge(refusal) {
    expect refusal.schedule_name is "s0" | "s1" | "s2" and 1 <= refusal.week <= 5
    return
  }

  expect_same(found, compared(uncertain(), schedules))
}

test "whatever the room, a search is exact or refused, and never settles for what fits" (
  kilobytes: Kilobytes,
) {
  set_time_limit(120s)
  cellar = uncertain(shortage_limit: "15%") + each("", crowded)
  found = compared(cellar, ["0-9 0-1"], room: kilobytes * 1000) catch TooLarge(refusal) {
    expect refusal.schedule_name == "s0" and 1 <= refusal.week <= 5
    return
  }

  expect_same(found, compared(cellar, ["0-9 0-1"]))
}

test "a search is refused if a choice that might be the best is too large" {
  cellar = uncertain(shortage_limit: each("0%", "1/1000000")) + each("", crowded)
  expect compared(cellar, ["1", "0-60000"], room: 100_000) fails TooLarge {
    schedule_name: "s1",
    ..,
  }
}

test "a search is answered if smaller choices rule out the ones that are too large" {
  cellar = uncertain(shortage_limit: "60%") + each("", crowded)
  expect_same(compared(cellar, ["0-60000"], room: 10_000_000), compared(cellar, ["0-9"]))
}

// Nothing is wasted, so hundreds of groups are as promising as each other.
test "a search's waiting groups don't crowd out the choices that it has to follow" {
  cellar = """
    season: 4 weeks
    window: 5 weeks
    shortage limit: 0%
    ripening at age 0: 100%
    orders: 0 at 100%
    orders in week 4: 18 at 100%
    rules: oldest-first
    """

  expect compared(cellar, ["0-9 0-9 0-9 0-9"], room: 60_000).plans[0].choice?.text() == "0 0 9 9"
}

test "plans that don't fit side by side are followed in turn" {
  large = "3, repeated"
  var room = 1000
  while compared(uncertain(), [large], room).plans.is_empty() catch TooLarge(_) { true } {
    room += room / 4
  }

  schedules: List<Text> = each(["1", large, "0", large, large], [large, large])
  expect_same(
    compared(uncertain(), schedules, room: room * 3 / 2),
    compared(uncertain(), schedules),
  )
}

test "a refusal names the first schedule that doesn't fit, and the week that it reached" {
  expect compared(uncertain(), ["1", "0", "0 0 0 40", "40"], room: 100_000) fails TooLarge {
    schedule_name: "s2",
    week: 4,
  }
}

test "a forecast's peak is the room that it needs, apart from its results" (counts: (Few, Few)) {
  question = cellar_file.parse("{uncertain()}\nschedule s: {counts.0} {counts.1}, repeated")
  (schedule, season) = (as_plain(question.schedules[0]), question.season)
  weeks = schedule.forecast(season, :oldest_first, limit)
  peak = weeks[4].peak
  expect schedule.forecast(season, :oldest_first, peak + weeks.sum(week => week.bytes())) == weeks
  expect schedule.forecast(season, :oldest_first, peak - 1) fails TooLarge { .. }
}

test "the wheels in a single mixture count against the room" {
  expect compared(sure(), ["0 10000"], room: 500_000).plans.size == 2
  expect compared(sure(), ["0 60000"], room: 500_000) fails TooLarge { week: 2, .. }
  expect compared("{sure()}\nunripe at age 0: 60000", ["0"], room: 500_000) fails TooLarge {
    week: 1,
    ..,
  }
}

test "the results of earlier weeks and of earlier plans count against the room" {
  expect compared(sure(), ["1", "1"], room: 500_000).plans.size == 4
  expect compared(sure(), ["1"; 5], room: 500_000) fails TooLarge { .. }
  expect compared(sure(weeks: 1000), ["1"], room: 500_000) fails TooLarge {
    schedule_name: "s0",
    ..,
  }
}

test "weeks that have the same odds of orders share them" {
  subject = each("orders", "orders in weeks 1-100")
  cellar = sure(orders: "{subject}: 5000 at 100%")
  expect compared(cellar, ["1"], room: 500_000).plans.size == 2
}

fn lines_of(count: Int, line: fn(Int) -> Text) -> Text {
  List.filled_by(count, at => line(at + 1)).join("\n")
}

test "a file that grows too large as it's read is refused, wherever its schedules are" {
  cellar = sure(weeks: 1000)
  unlike_chances = List.filled_by(400, count => "{count} at 1/{10.pow(15) + count}")
  bulk = each(
    lines_of(10, week => "orders in week {week}: 5000 at 100%"),
    "orders in week 1: {unlike_chances.join(", ")}",
    lines_of(60, nth => "schedule {nth}: 1"),
    lines_of(20, nth => "schedule {nth}: 1") + "\nschedule {"long".repeat(300)}: 1",
  )

  for text in ["schedule 1st: 1\n{cellar}\n{bulk}", "{cellar}\n{bulk}\nschedule last: 1"] {
    expect cellar_file.parse(text, room: 500_000) fails TooLarge { week: 1, .. }
  }
}

test "a file that's too large to read has its first schedule named, or lacks one by mistake" {
  cellar = "{sure()}\norders in week 1: 65535 at 100%"
  expect compared(cellar, ["1", "1"], room: 500_000) fails TooLarge { schedule_name: "s0", week: 1 }
  expect compared(cellar, [], room: 500_000) fails cellar_file.Mistake { line: none, .. }
}

// These rooms were found by trying. A change to an estimate moves them, and with them the files
// that are refused.
test "a run is answered in just the room that the estimates add up to, and not in a byte less" {
  (cellar, schedules, room): (Text, List<Text>, Int) = each(
    (uncertain(), ["3, repeated"], 1_586_684),
    (sure(weeks: 2), ["1", "0-1", "2"], 32_310),
    (uncertain(shortage_limit: "40%"), ["0-5 0-5 0-5"], 115_526),
    (uncertain(shortage_limit: "40%") + crowded, ["0-5 0-5 0-5"], 143_468),
  )

  expect compared(cellar, schedules, room).plans.size == 2 * schedules.size
  expect compared(cellar, schedules, room - 1) fails TooLarge { .. }
}
