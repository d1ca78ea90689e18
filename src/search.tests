// Compares searches with a plain model, which writes out every choice as a schedule of its own and
// takes the one that's recommended.
import ./cellar_file
import ./helpers { camembert, compared }
import ./season { Leftovers }

type Quarters = Int where 0 <= it <= 4
type Small = Int where 0 <= it <= 2
type Orders = Int where 0 <= it <= 3
type Window = Int where 1 <= it <= 3
type Percent = Int where 0 <= it <= 100

// There are `usual` orders in so many quarters of all seasons, and one more in the rest.
data Week { usual: Orders, quarters: Quarters }

data DrawnCellar {
  window: Window,
  ripening: [Quarters; 2],  // At ages 0 and 1. Every wheel is ripe by age 2.
  unripe: Small,
  ready: Orders,
  weeks: [Week; 4],
  limit: Percent,
  is_limit_on_customers: Bool,
  leftovers: Leftovers,
  rule: Rule,
}

fn DrawnCellar.text(self) -> Text {
  limit = if @is_limit_on_customers { "{@limit / 20}.{@limit % 10} customers" } else { "{@limit}%" }
  orders = List.filled_by(@weeks.size, at => {
    Week { usual, quarters } = @weeks[at]
    "orders in week {at + 1}: {usual} at {quarters}/4, {usual + 1} at {4 - quarters}/4"
  })

  """
    season: {@weeks.size} weeks
    window: {@window} weeks
    shortage limit: {limit}
    ripening at age 0: {@ripening[0]}/4
    ripening at age 1: {@ripening[1]}/4
    ripening at age 2: 100%
    unripe at age 1: {@unripe}
    ready with {@window} weeks left: {@ready}
    leftovers: {@leftovers.name}
    rules: {@rule.title()}
    {orders.join("\n")}
    """
}

// Returns what follows a schedule's counts, as the report would write it.
fn ending_of(is_repeated: Bool, age: Int = 0) -> Text {
  var ending = ""
  if is_repeated { ending.add(", repeated") }
  if age > 0 { ending.add(", at age {age}") }
  ending
}

fn ranges_text(ranges: [(Int, Int)]) -> Text {
  ranges.map(((low, high)) => "{low}-{high}").join(" ")
}

// Smaller counts come first, so the earlier row is the one that wins a complete tie.
fn every_choice(ranges: [(Int, Int)]) -> List<Text> {
  var written: List<Text> = [""]
  for (low, high) in ranges {
    written = written.flat_map(start => List.filled_by(high - low + 1, at => "{start} {low + at}"))
  }

  written.map(counts => "{counts.trim()}")
}

// The cellar has one rule.
fn check_against_model(cellar: Str, ranges: [(Int, Int)], ending: Str = "") {
  plain = every_choice(ranges).map(counts => counts + ending)
  model = compared(cellar, plain)
  best = model.recommended else plain.size - 1

  found = compared(cellar, [ranges_text(ranges) + ending])
  expect found.plans[0].choice?.text() == plain[best]
  expect found.plans[0].weeks == model.plans[best].weeks
  expect (found.recommended is none) == (model.recommended is none)
}

test "a search finds the choice that would be recommended out of them all" (
  cellar: DrawnCellar,
  drawn: [(Small, Small); 3],
  is_repeated: Bool,
  age: Small,
) {
  set_time_limit(120s)
  ranges = drawn.map(((low, width)) => (Int(low), low + width))
  check_against_model(cellar.text(), ranges, ending_of(is_repeated, age))
}

type Crowd = Int where 1 <= it <= 6

// Old wheels, and a shelf that's close to crowded, are where more wheels can waste less.
fn DrawnCellar.crowded_above(self, most: Crowd) -> DrawnCellar {
  DrawnCellar { ..self, window: max(@window, 2), rule: :oldest_first_above(most) }
}

test "a search whose choices may crowd the shelf finds the best of them all" (
  cellar: DrawnCellar,
  most: Crowd,
  lows: [Small; 3],
  is_repeated: Bool,
  age: Small,
) {
  set_time_limit(120s)
  ranges = lows.map(low => (Int(low), low + 2))
  check_against_model(cellar.crowded_above(most).text(), ranges, ending_of(is_repeated, age))
}

type Width = Int where 0 <= it <= 12

// Wheels are sure to ripen, which keeps the larger counts quick and makes ties common.
test "a search whose ranges are wide finds the best choice of them all" (
  drawn: DrawnCellar,
  widths: (Width, Width),
  is_repeated: Bool,
  is_ripe_at_once: Bool,
) {
  set_time_limit(120s)
  cellar = DrawnCellar { ..drawn, ripening: [if is_ripe_at_once { 4 } else { 0 }, 4] }
  check_against_model(cellar.text(), [(0, widths.0), (0, widths.1)], ending_of(is_repeated))
}

// The search comes to "3 4" before "0 7", since it starts with the small counts of each wide range.
test "a complete tie is settled by the counts, and not by the order of the search" {
  cellar = """
    season: 3 weeks
    window: 3 weeks
    shortage limit: 0%
    ripening at age 0: 100%
    orders: 0 at 100%
    orders in week 3: 7 at 100%
    rules: oldest-first
    """

  check_against_model(cellar, [(0, each(4, 7)), (0, 7)])
}

// A third fresh wheel crowds the shelf, so the two old ones are sold in their last week.
test "a search finds that more wheels waste less, by crowding the shelf" {
  cellar = """
    season: 1 week
    window: 2 weeks
    shortage limit: 0%
    ripening at age 0: 100%
    ready with 1 week left: 2
    orders: 2 at 100%
    rules: oldest-first above 4
    """

  top = each(3, 4, 12)
  expect compared(cellar, ["1-{top}"]).plans[0].choice?.text() == "3"
  check_against_model(cellar, [(1, top)])
}

test "a search of the Camembert cellar agrees with the model, under each rule" {
  set_time_limit(120s)
  cellar = """
    {camembert(limit: "70%")}
    rules: {each("oldest-first", "freshest-first", "oldest-first above 4")}
    leftovers: {each(Leftovers.all).name}
    """

  check_against_model(cellar, [(0, 1), (2, 2), (1, 3), (2, 2), (2, 4), (3, 3), (2, 3)])
}

// These are the facts that the search relies on.
test "more wheels never turn more customers away, or waste less unless the rule can tip" (
  cellar: DrawnCellar,
  drawn: [(Orders, Small); 4],
  age: Small,
) {
  set_time_limit(120s)
  plans = compared(cellar.text(), [
    "{drawn.map(((count, _)) => "{count}").join(" ")}, at age {age}",
    "{drawn.map(((count, extra)) => "{count + extra}").join(" ")}, at age {age}",
  ]).plans

  for at, fewer in plans[0].weeks {
    more = plans[1].weeks[at]
    expect cellar.rule.can_tip() or fewer.discarded.compare(more.discarded) <= 0
    expect more.disappointed.compare(fewer.disappointed) <= 0
    expect more.shortage_chance.compare(fewer.shortage_chance) <= 0
  }
}

test "where the shelf may be crowded, no choice wastes less than the floor of its ranges" (
  cellar: DrawnCellar,
  most: Crowd,
  drawn: [(Orders, Small, Small); 3],
  is_repeated: Bool,
  age: Small,
) {
  set_time_limit(120s)
  ending = ending_of(is_repeated, age)
  ranges = drawn.map(((low, extra, unused)) => "{low}-{low + extra + unused}").join(" ")
  text = cellar.crowded_above(most).text()
  floor = floor_of(text, ranges + ending)

  plans = compared(text, [
    drawn.map(((low, _, _)) => "{low}").join(" ") + ending,
    drawn.map(((low, extra, _)) => "{low + extra}").join(" ") + ending,
    drawn.map(((low, extra, unused)) => "{low + extra + unused}").join(" ") + ending,
  ]).plans

  for fewer, plan in plans {
    expect floor.compare(plan.season_end().discarded) <= 0
    for more in plans[fewer..] {
      expect more.season_end().disappointed.compare(plan.season_end().disappointed) <= 0
      expect more.season_end().shortage_chance.compare(plan.season_end().shortage_chance) <= 0
    }
  }
}

fn with_search<T: Owned, E>(
  cellar: Str,
  ranges: Str,
  room: Int,
  ask: fn(Search, Choices, Int) -> T fails E,
) -> T {
  question = cellar_file.parse("{cellar}\nschedule open: {ranges}", room)
  (schedule, rule) = (question.schedules[0], question.rules[0])
  :ranges(choices) = schedule.counts else panic("it has ranges")
  ask(
    Search { season: question.season, schedule, rule, limit: question.limit },
    choices,
    question.room,
  )
}

fn floor_of(cellar: Str, schedule: Str, room: Int = memory.limit) -> Fraction {
  with_search(cellar, schedule, room, (search, choices, left) => search.waste_floor(choices, left))
}

fn is_hopeless(cellar: Str, schedule: Str) -> Bool {
  with_search(
    cellar,
    schedule,
    memory.limit,
    (search, choices, room) => search.misses_in_unhelped_weeks(choices, room),
  )
}

// Otherwise a search could be refused for the size of its top, though a small choice would do.
test "a search is only taken for hopeless if its top misses the limit" (
  drawn_cellar: DrawnCellar,
  is_strict: Bool,
  drawn: [(Orders, Bool); 3],
  is_repeated: Bool,
  age: Small,
) {
  set_time_limit(120s)
  cellar = DrawnCellar { ..drawn_cellar, limit: if is_strict { 0 } else { drawn_cellar.limit } }
  ranges = drawn.map(((low, is_open)) => (Int(low), if is_open { 6 } else { Int(low) }))
  ending = ending_of(is_repeated, age)
  if is_hopeless(cellar.text(), ranges_text(ranges) + ending) {
    tops = ranges.map(((_, top)) => "{top}").join(" ")
    expect compared(cellar.text(), [tops + ending]).recommended is none
  }
}

// A wheel that comes in week 2 may be ready in weeks 3 to 5, and at its latest in weeks 4 and 5.
test "a search is hopeless if a customer comes in a week that no range can help" {
  (week, limit, expected) = each(
    (2, "1%", true),
    (3, "1%", false),
    (5, "1%", false),
    (6, "1%", true),
    (3, "0%", true),
    (3, "0 customers", true),
    (4, "0%", false),
  )

  cellar = """
    season: 6 weeks
    window: 2 weeks
    shortage limit: {limit}
    ripening at age 1: 1/2
    ripening at age 2: 100%
    orders: 0 at 100%
    orders in week {week}: 1 at 100%
    """

  expect is_hopeless(cellar, "0 0-60000") == expected
}

// The old wheel is saved only if the shelf is crowded in week 2, when its window ends.
test "the floor counts every extra wheel from the first week in which it could be ready" {
  cellar = """
    season: 2 weeks
    window: 2 weeks
    shortage limit: 0%
    ripening at age 1: 1/2
    ripening at age 2: 100%
    unripe at age 0: 1
    ready with 2 weeks left: 1
    orders in week 1: 0 at 100%
    orders in week 2: 1 at 100%
    rules: oldest-first above 3
    """

  (schedule, floor) = each(
    ("0-1", "1/2"),
    ("0-2", "0"),
    ("0 0-60000", "1/2"),
    ("0 0-2, at age 1", "0"),
    ("0-1, repeated", "1/2"),
    ("0-1, repeated, at age 1", "0"),
  )

  expect floor_of(cellar, schedule).exact_text() == floor
}

type Reach = Int where 0 <= it <= 7

// A choice is ruled out if it has to waste more than the best, or as much with more wheels, given
// one that has a wheel fewer in some range. Only the others have to fit, and their floors if the
// rule can tip.
test "a search is answered in any room that holds the choices that aren't ruled out" (
  cellar: DrawnCellar,
  drawn: [(Small, Reach); 2],
  is_repeated: Bool,
) {
  set_time_limit(120s)
  check_in_little_room(
    cellar,
    drawn.map(((low, width)) => (Int(low), low + width)),
    if is_repeated { " 0, repeated" } else { "" },
  )
}

test "a choice that doesn't fit waits for an answer that rules it out" {
  weeks = [
    Week { usual: 1, quarters: 1 },
    Week { usual: 0, quarters: 1 },
    Week { usual: 0, quarters: 0 },
    Week { usual: 1, quarters: 0 },
  ]

  cellar = DrawnCellar {
    window: 2,
    ripening: [1, 1],
    unripe: 1,
    ready: 1,
    weeks,
    limit: 14,
    is_limit_on_customers: true,
    leftovers: :kept,
    rule: each(Rule.oldest_first, :freshest_first, :oldest_first_above(7)),
  }

  check_in_little_room(cellar, [(0, 5), (2, 3)], "")
}

fn check_in_little_room(drawn: DrawnCellar, ranges: [(Int, Int)], ending: Str) {
  cellar = drawn.text()
  plain = every_choice(ranges).map(counts => counts + ending)
  model = compared(cellar, plain)
  best = model.recommended else plain.size - 1
  leader = model.plans[best].season_end()
  [(first_low, first_top), (second_low, second_top)] = ranges else panic("there are two ranges")
  row = second_top - second_low + 1

  // For each choice so far, an expected waste that no larger one is below.
  var floors = List<Fraction>(), room = 10_000
  for at, schedule in plain {
    end = model.plans[at].season_end()
    larger = "{first_low + at / row}-{first_top} {second_low + at % row}-{second_top}{ending}"
    floors.push(if drawn.rule.can_tip() { floor_of(cellar, larger) } else { end.discarded })

    var below = List<Int>()
    if at >= row { below.push(at - row) }
    if at % row > 0 { below.push(at - 1) }
    is_ruled_out = model.recommended is not none and below.any(smaller => {
      (leader.discarded.compare(floors[smaller]), leader.brought) < (0, end.brought)
    })

    if is_ruled_out { continue }
    room = room_for(room, bytes => { _ = compared(cellar, [schedule], bytes) })
    if drawn.rule.can_tip() {
      room = room_for(room, bytes => { _ = floor_of(cellar, larger, bytes) })
    }
  }

  // The search keeps a little beside the choice that it's following.
  open = ranges_text(ranges) + ending
  expect compared(cellar, [open], room + room / 8 + 12_000).plans[0].choice?.text() == plain[best]
}

// Raises the room until the work fits in it.
fn room_for<E>(take room: Int, work: fn(Int) fails E) -> Int {
  loop {
    work(room) catch _ {
      room += room / 8
      continue
    }

    return room
  }
}

// No wheel of the last week is ready in time, so however many come, none is wasted or sold.
test "a range that can't help isn't searched, though its wheels cost nothing" (
  drawn: DrawnCellar,
  widths: (Orders, Orders),
) {
  set_time_limit(120s)
  cellar = DrawnCellar { ..drawn, ripening: [0, drawn.ripening[1]], leftovers: :kept }.text()
  early = "0-{widths.0} 0-{widths.1} 1"
  model = compared(cellar, ["{early} 0"])
  found = compared(cellar, ["{early} 0-60000"], room: 400_000) catch TooLarge(_) {
    expect model.recommended is none
    return
  }

  expect found.plans[0].choice == model.plans[0].choice
}

// Either choice sells freshest-first in week 4, which leaves an empty shelf. The floor counts week
// 1's wheel as a phantom and sells oldest-first, which leaves any of 50 shelves.
test "a search isn't refused just because a floor is too large" {
  orders = List.filled_by(50, at => "{500 + 10 * at} at 2%")
  cellar = """
    season: 4 weeks
    window: 2 weeks
    shortage limit: 0%
    ripening at age 0: 100%
    orders: 0 at 100%
    orders in week 4: {orders.join(", ")}
    rules: oldest-first above 1000
    """

  (schedule, room) = ("0-1 0 500 500", 120_000)
  expect floor_of(cellar, schedule, room) fails TooLarge { week: 4, .. }
  expect compared(cellar, [schedule], room).plans[0].choice?.text() == "0 0 500 500"
}

// No choice meets the limit, and the climb toward the top runs out of room.
test "a search asks for more room only if it has just a share" {
  cellar = """
    season: 2 weeks
    window: 2 weeks
    shortage limit: 0%
    ripening at age 0: 1/2
    ripening at age 1: 100%
    orders in week 1: 0 at 100%
    orders in week 2: 500 at 100%
    """

  expect best_in(cellar, "0-400", room: 100_000, is_share: true) fails WantsMoreRoom {}
  expect best_in(cellar, "0-400", room: 100_000, is_share: false) fails TooLarge { .. }
}

fn best_in(cellar: Str, schedule: Str, room: Int, is_share: Bool) -> Trial {
  with_search(
    cellar,
    schedule,
    room,
    (search, choices, left) => search.best_choice(choices, left, is_share),
  )
}
