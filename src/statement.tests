fn refusal(line: Str) -> Text {
  _ = parse(line) catch BadLine(e) { return e.reason }
  "accepted"
}

test "blank lines and comments say nothing" {
  expect parse(each("", " \t", "# window: 3 weeks", "\u{c}", "# Nothing follows.\r")) is none
}

test "lines that give times, stock and rules are read" {
  expect parse("season: 12 weeks") is some(:season(12))
  expect parse("  window :\t1 week  # Short.") is some(:window(1))
  expect parse("unripe at age 0: 3") is some(:stock(Stock { ripeness: :unripe(0), count: 3 }))
  expect parse("ready with 1 week left: 2") is some(:stock(Stock { ripeness: :ready(1), count: 2 }))
  expect parse("rules: freshest-first") is some(:rules([:freshest_first]))
}

test "a rule for a crowded shelf may be listed with several numbers" {
  expect parse("rules: oldest-first  above\t04, oldest-first above 65535, oldest-first above 0")
    == :rules([:oldest_first_above(4), :oldest_first_above(65_535), :oldest_first_above(0)])
}

test "lines that give chances and limits are read" {
  expect parse("ripening at age 2: 60%") is some(:ripening(2, odds)) and odds.exact_text() == "3/5"
  expect parse("shortage limit: 1/20") is some(:limit(:chance(most)))
    and most.exact_text() == "1/20"
  expect parse("shortage limit: 1.5 customers") is some(:limit(:customers(customers)))
    and customers.exact_text() == "3/2"
}

test "lines that give orders are read" {
  expect parse("orders: 2 at 75%, 0 at 1/4") is some(:usual_orders(odds))
    and odds.weights.map(weight => weight.decimal()) == ["1", "0", "3"]
  expect parse("orders in week 3: 1 at 100%") is some(:orders_in(3, 3, _))
  expect parse("orders in weeks 3-5: 1 at 100%") is some(:orders_in(3, 5, _))
}

test "a plain schedule is read with its name, its counts and its ending" {
  expect parse("schedule Noël  rush: 4 0 2")
    == :schedule(Schedule { name: "Noël rush", counts: :plain([4, 0, 2]) })
  expect parse("schedule older: 2, at age 1, repeated")
    == :schedule(Schedule { name: "older", counts: :plain([2]), is_repeated: true, age: 1 })
}

fn ranges(bottom: [Count], top: [Count]) -> Counts { :ranges(Choices { bottom, top }) }

test "a schedule has ranges just when a count is written with a hyphen" {
  expect parse("schedule open: 2 0-4 1-3")
    == :schedule(Schedule { name: "open", counts: ranges([2, 0, 1], [2, 4, 3]) })
  expect parse("schedule week-end: 2-2, repeated")
    == :schedule(Schedule { name: "week-end", counts: ranges([2], [2]), is_repeated: true })
  expect parse("schedule week-end: 2 # Not 1-3.")
    is some(:schedule(Schedule { counts: :plain(_), .. }))
}

test "a mistake is refused with its reason" {
  (line, reason) = each(
    ("window 3", "expected a line such as \"window: 3 weeks\", but found \"window 3\""),
    ("widow: 3 weeks", "schedule NAME or rules, but found \"widow\""),
    ("schedule: 2", "schedule NAME or rules, but found \"schedule\""),
    ("window: 3 days", "a time such as"),
    ("window: 0 weeks", "from 1 to 65535, but found \"0\""),
    ("unripe at age 1: -1", "from 0 to 65535, but found \"-1\""),
    ("unripe at age 1: 65536", "from 0 to 65535"),
    ("unripe at age 99999999999999999999: 1", "from 0 to 65535"),
    ("ripening at age 1: 101%", "a chance from 0% to 100%"),
    ("shortage limit: 0.1", "a chance such as \"10%\", or"),
    ("orders:", "a number of orders and its chance"),
    ("orders: 1 at 12,5%, 2 at 87,5%", "a chance from 0% to 100%"),
    ("orders: 1 at 50%, 1 at 50%", "the chance of 1 order is given twice"),
    ("orders: 1 at 50%, 2 at 40%", "add up to 90.00% (9/10)"),
    ("orders: 1 at 33.334%, 2 at 33.334%, 3 at 33.334%", "add up to >100.00% (50001/50000)"),
    ("orders in weeks 5-3: 1 at 100%", "the earlier week first"),
    ("orders in weeks 4-3: 1 at 100%", "the earlier week first"),
    ("schedule a: 4, repeated, repeated", "once each"),
    ("schedule a: 3-2", "the smaller count first, but found \"3-2\""),
    ("schedule a: 1 - 3", "a range such as \"0-4\", but found \"-\""),
    ("schedule a: -3", "a range such as"),
    ("schedule a: 3-", "a range such as"),
    ("schedule a: 1-2-3", "from 0 to 65535"),
    ("schedule a: 0-65536", "from 0 to 65535"),
    ("schedule a: 1, at age 0-1", "from 0 to 65535"),
    ("schedule a:", "each week's wheels"),
    ("schedule a: 4, 0, 2", "after a comma"),
    ("schedule a: 4, at age 1, at age 2", "once each"),
    ("schedule a\u{1b}: 4", "can't be printed"),
    ("leftovers: sold", "expected kept or wasted, but found \"sold\""),
    ("rules: newest", "expected oldest-first or freshest-first"),
    ("rules: oldest-first, oldest-first", "listed twice"),
    ("rules: oldest-first above 4, oldest-first above 04", "oldest-first above 4 is listed twice"),
    ("rules: oldest-first above", "or oldest-first above a number"),
    ("rules: oldest-first above 4 5", "or oldest-first above a number"),
    ("rules: freshest-first above 4", "or oldest-first above a number"),
    ("rules: oldest-first above 4,5", "but found \"5\""),
    ("rules: oldest-first above 65536", "from 0 to 65535"),
    ("rules: oldest-first above -1", "from 0 to 65535"),
    ("rules: oldest-first above +4", "from 0 to 65535"),
    ("rules: oldest-first above 4.0", "from 0 to 65535"),
    ("rules: oldest-first above 2-4", "from 0 to 65535"),
  )

  expect refusal(line).contains(reason)
}
