// Reads a cellar file, and checks that its lines, which may come in any order, fit together.
import ./cellar { Count, Rule, Weeks, usual_rules }
import ./choices { TooManyChoices }
import ./fraction { Fraction }
import ./memory { OutOfRoom, TooLarge }
import ./odds { Odds }
import ./plan { Question }
import ./ranking { ShortageLimit }
import ./running_totals
import ./schedule { Schedule }
import ./season { Leftovers, Ripeness, Season, Stock }
import ./statement { BadLine, Statement }

// `line` is none if something is missing from the file.
pub data Mistake { line: Int?, reason: Text }

data OnLine<T> { line: Int, value: T }

// What the lines have said so far.
data Draft {
  weeks: Weeks? = none,
  window: Weeks? = none,
  limit: ShortageLimit? = none,
  rules: List<Rule>? = none,
  leftovers: Leftovers? = none,
  usual_orders: Frozen<Odds>? = none,
  orders_by_week: Map<Int, OnLine<Frozen<Odds>>> = Map(),
  ripening_by_age: Map<Int, OnLine<Fraction>> = Map(),
  ripe_by_age: Map<Int, OnLine<Fraction>> = Map(),
  stock: Map<Ripeness, OnLine<Count>> = Map(),
  schedules: Map<Text, OnLine<Schedule>> = Map(),
}

// What the file is read into takes some of the `room` bytes, and the question gets the rest.
pub fn parse(text: Str, room: Int = memory.limit) -> Question {
  lines = text.trim_prefix("\u{feff}").lines()
  parse_lines(lines, room) catch OutOfRoom(_) {
    fail TooLarge { schedule_name: first_schedule(lines), week: 1 }
  }
}

fn parse_lines(lines: [Str], take room: Int) -> Question {
  var draft = Draft {}
  for index, content in lines {
    line = index + 1
    parsed = statement.parse(content, room) catch BadLine(e) {
      fail Mistake { line, reason: e.reason }
    }

    found = parsed else continue
    memory.spend(edit room, bytes_to_keep(found, content))
    draft.add(line, found)
  }

  draft.question(room)
}

// Only the odds of orders can be far larger than the text that gives them.
fn bytes_to_keep(found: Statement, content: Str) -> Int {
  odds_bytes = if found is :usual_orders(odds) | :orders_in(_, _, odds) { odds.bytes() } else { 0 }
  odds_bytes + memory.for_line(content.find_or_end('#'))
}

// Finds a schedule to name, in a file that's too large to read.
fn first_schedule(lines: [Str]) -> Text {
  for content in lines {
    parsed = statement.parse(content, room: 0) catch _ { continue }
    if parsed is some(:schedule(schedule)) { return schedule.name }
  }

  fail missing_schedule()
}

fn Draft.add(edit self, line: Int, found: Statement) {
  match found {
    :season(weeks) => set_once(edit @weeks, weeks, line, "the season's length")
    :window(weeks) => set_once(edit @window, weeks, line, "the window")
    :limit(limit) => set_once(edit @limit, limit, line, "the shortage limit")
    :rules(rules) => set_once(edit @rules, rules, line, "the list of rules")
    :leftovers(leftovers) => set_once(edit @leftovers, leftovers, line, "what becomes of leftovers")
    :usual_orders(odds) => set_once(edit @usual_orders, odds, line, "the usual orders")
    :orders_in(first, last, odds) => for week in first..=last {
      put_once(edit @orders_by_week, week, odds, line, "the orders in week {week}")
    }
    :ripening(age, chance) =>
      put_once(edit @ripening_by_age, age, chance, line, "the ripening at age {age}")
    :ripe_by(age, share) =>
      put_once(edit @ripe_by_age, age, share, line, "the share that's ripe by age {age}")
    :stock(stock) => put_once(edit @stock, stock.ripeness, stock.count, line, "this stock")
    :schedule(schedule) => {
      name = schedule.visible_name()
      put_once(edit @schedules, name, schedule, line, "a schedule called {name}")
    }
  }

  if not (@ripening_by_age.is_empty() or @ripe_by_age.is_empty()) {
    fail Mistake {
      line,
      reason: "a file can't have both \"ripening at age\" and \"ripe by age\" lines",
    }
  }
}

fn set_once<T>(edit slot: T?, take value: T, line: Int, what: Str) {
  if slot is not none { fail repeated(line, what) }
  slot = value
}

fn put_once<K: Key, T>(
  edit map: Map<K, OnLine<T>>,
  take key: K,
  take value: T,
  line: Int,
  what: Str,
) {
  if map.has(key) { fail repeated(line, what) }
  _ = map.put(key, OnLine { line, value })
}

fn repeated(line: Int, what: Str) -> Mistake {
  Mistake { line, reason: "an earlier line already gives {what}" }
}

fn missing(example: Str) -> Mistake {
  Mistake { line: none, reason: "a line such as \"{example}\" is missing" }
}

fn missing_schedule() -> Mistake { missing("schedule steady: 2, repeated") }

// The order of these steps decides which of a file's faults is reported.
fn Draft.question(self, take room: Int) -> Question {
  weeks = @weeks else fail missing("season: 12 weeks")
  window = @window else fail missing("window: 3 weeks")
  limit = @limit else fail missing("shortage limit: 10%")
  season = @season(weeks, window)
  if @schedules.is_empty() { fail missing_schedule() }
  rules: List<Rule> = @rules else usual_rules

  @set_aside_for_report(edit room, weeks, rules.size)
  schedules =
    @schedules.map((_, written) => checked_schedule(written, weeks, oldest_age(season.ripening)))
  check_choices(schedules)
  Question { season, schedules, rules, limit, room }
}

fn Draft.season(self, weeks: Weeks, window: Weeks) -> Season {
  ripening = @ripening()
  stock = @checked_stock(window, oldest_age(ripening))
  Season { window, ripening, stock, orders: @orders(weeks), leftovers: @leftovers else :kept }
}

// Returns the age by which every wheel has ripened.
fn oldest_age(ripening: [Fraction]) -> Int { ripening.size - 1 }

// Each schedule has a delivery for every week, and its name in the report for every rule. They're
// spent one schedule at a time, since their total could overflow.
fn Draft.set_aside_for_report(self, edit room: Int, weeks: Weeks, rules: Int) {
  var longest_name = 0
  for _, written in @schedules { longest_name = max(longest_name, written.value.name.size) }
  bytes = memory.for_words(weeks) + memory.for_names_in_report(rules, longest_name)
  for _ in 0..@schedules.size { memory.spend(edit room, bytes) }
}

fn check_choices(schedules: [Schedule]) {
  for schedule in schedules {
    if schedule.counts is :ranges(choices) and choices.are_too_many() {
      fail TooManyChoices { schedule_name: schedule.name }
    }
  }
}

fn Draft.ripening(self) -> List<Fraction> {
  if @ripe_by_age.is_empty() {
    return in_order_of_age(
      @ripening_by_age,
      "ripening at age",
      "each chance is for a wheel that's still unripe",
    )
  }

  shares = in_order_of_age(@ripe_by_age, "ripe by age", "every wheel has to be ripe by then")
  running_totals.chances(shares) catch e {
    before = "ripe by age {e.age - 1}"
    fail Mistake {
      line: @ripe_by_age[e.age].line,
      reason: match e.problem {
        :falls => "this is less than the share that's {before}, which it has to include"
        :after_all_ripe => "100% are already {before}, so that has to be the last age"
      },
    }
  }
}

// No wheel ripens before the first age that's given. From there on, every age has to be given.
fn in_order_of_age(
  by_age: Map<Int, OnLine<Fraction>>,
  subject: Str,
  why_100: Str,
) -> List<Fraction> {
  ages = by_age.keys()
  (some(youngest), some(oldest)) = (ages.min(), ages.max()) else fail missing("{subject} 2: 100%")

  last = by_age[oldest]
  if not last.value.is_one() {
    fail Mistake { line: last.line, reason: "the last age needs 100%, since {why_100}" }
  }

  var values = List.filled(youngest, Fraction.whole(0))
  for age in youngest..=oldest {
    given = by_age.get(age) else fail missing("{subject} {age}: 50%")
    values.push(given.value)
  }

  values
}

fn Draft.checked_stock(self, window: Weeks, oldest: Int) -> List<Stock> {
  @stock.map((ripeness, count) => {
    match ripeness {
      :unripe(age) => check_age(age, oldest, count.line)
      :ready(weeks_left) => if weeks_left > window {
        fail Mistake { line: count.line, reason: "the whole window is only {weeks_text(window)}" }
      }
    }

    Stock { ripeness, count: count.value }
  })
}

fn check_age(age: Count, oldest: Int, line: Int) {
  if age > oldest {
    fail Mistake {
      line,
      reason: "no wheel is unripe at age {age}, since all ripen by age {oldest}",
    }
  }
}

fn Draft.orders(self, weeks: Weeks) -> List<Frozen<Odds>> {
  for week, odds in @orders_by_week {
    if week > weeks { fail past_the_season(odds.line, weeks) }
  }

  var orders = List<Frozen<Odds>>()
  for week in 1..=weeks {
    odds = @orders_by_week.get(week)?.value else @usual_orders else {
      subject = if @orders_by_week.is_empty() { "orders" } else { "orders in week {week}" }
      fail missing("{subject}: 1 at 50%, 2 at 50%")
    }

    orders.push(odds)
  }

  orders
}

fn checked_schedule(written: OnLine<Schedule>, weeks: Weeks, oldest: Int) -> Schedule {
  schedule = written.value
  check_age(schedule.age, oldest, written.line)
  if schedule.written_weeks() > weeks { fail past_the_season(written.line, weeks) }
  schedule
}

fn past_the_season(line: Int, weeks: Weeks) -> Mistake {
  Mistake { line, reason: "this goes past the end of the season, which is {weeks_text(weeks)}" }
}

fn weeks_text(weeks: Weeks) -> Text { weeks.with_noun("week", "weeks") }
