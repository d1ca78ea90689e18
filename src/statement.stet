// Reads one line of a cellar file, such as "ripening at age 2: 60%".
import unicode
import ./cellar { Count, Rule, Weeks }
import ./choices { Choices }
import ./fraction { Fraction }
import ./memory
import ./odds { Odds, Possibility, WrongSum }
import ./ranking { ShortageLimit }
import ./schedule { Counts, Schedule }
import ./season { Leftovers, Stock }

pub type Statement =
  | season(Weeks)
  | window(Weeks)
  | limit(ShortageLimit)
  | ripening(age: Count, chance: Fraction)
  | ripe_by(age: Count, share: Fraction)
  | stock(Stock)
  | usual_orders(Frozen<Odds>)
  | orders_in(first: Weeks, last: Weeks, odds: Frozen<Odds>)
  | schedule(Schedule)
  | rules(List<Rule>)
  | leftovers(Leftovers)

pub data BadLine { reason: Text }

// Returns none for a line that has only blanks and a comment. Odds may take up to `room` bytes.
pub fn parse(line: Str, room: Int = memory.limit) -> Statement? {
  if unicode.trim(line).char_list().any(letter => is_unusual_line_break(letter)) {
    fail BadLine {
      reason: "this line has an unusual line break in it, where a plain one is needed",
    }
  }

  (content, _) = line.cut('#')
  if content.is_blank() { return none }
  (subject, some(rest)) =
    content.cut(':') else fail expected("a line such as \"window: 3 weeks\"", content)

  value = rest.trim()
  match subject.words().list() {
    ["season"] => :season(parse_duration(value))
    ["window"] => :window(parse_duration(value))
    ["shortage", "limit"] => :limit(parse_limit(value))
    ["ripening", "at", "age", age] => :ripening(parse_count(age), parse_chance(value))
    ["ripe", "by", "age", age] => :ripe_by(parse_count(age), parse_chance(value))
    ["unripe", "at", "age", age] =>
      :stock(Stock { ripeness: :unripe(parse_count(age)), count: parse_count(value) })
    ["ready", "with", left, "week" | "weeks", "left"] =>
      :stock(Stock { ripeness: :ready(parse_weeks(left)), count: parse_count(value) })
    ["orders"] => :usual_orders(parse_orders(value, room))
    ["orders", "in", "week" | "weeks", span] => parse_orders_in(span, value, room)
    ["schedule", _, ..] => :schedule(parse_schedule(subject.words().list()[1..].join(" "), value))
    ["rules"] => :rules(parse_rules(value))
    ["leftovers"] =>
      :leftovers(Leftovers.from_name(value) else fail expected("kept or wasted", value))
    else => fail expected(subjects, subject)
  }
}

// Some editors start a new line at these and others don't, so what the manager saw isn't known.
fn is_unusual_line_break(letter: Char) -> Bool {
  letter is '\r' | '\u{b}' | '\u{c}' | '\u{85}' | '\u{2028}' | '\u{2029}'
}

const subjects = """
  season, window, shortage limit, ripening at age N, ripe by age N, unripe at age N,
  ready with N weeks left, orders, orders in weeks N-M, leftovers, schedule NAME or rules
  """.replace("\n", " ")

fn expected(wanted: Str, found: Str) -> BadLine {
  BadLine { reason: "expected {wanted}, but found \"{found.trim()}\"" }
}

fn parse_count(text: Str) -> Count {
  if text.parse_digits(10) is some(number) and Count.of(number) is some(count) { return count }
  fail expected("a whole number from 0 to 65535", text)
}

fn parse_weeks(text: Str) -> Weeks {
  if text.parse_digits(10) is some(number) and Weeks.of(number) is some(weeks) { return weeks }
  fail expected("a whole number from 1 to 65535", text)
}

fn parse_duration(text: Str) -> Weeks {
  [number, "week" | "weeks"] =
    text.words().list() else fail expected("a time such as \"3 weeks\"", text)

  parse_weeks(number)
}

fn parse_chance(text: Str) -> Fraction {
  fraction.parse_chance(text)
    else fail expected("a chance from 0% to 100%, such as \"12.5%\" or \"1/8\"", text)
}

fn parse_limit(text: Str) -> ShortageLimit {
  if fraction.parse_chance(text) is some(chance) { return :chance(chance) }
  if text.words().list() is [number, "customer" | "customers"] {
    if fraction.parse_decimal(number) is some(customers) { return :customers(customers) }
  }

  fail expected("a chance such as \"10%\", or a number such as \"1.5 customers\"", text)
}

fn parse_orders(text: Str, room: Int) -> Frozen<Odds> {
  var possibilities = List<Possibility>()
  for part in text.split(',') {
    [number, "at", chance] = part.words().list()
      else fail expected("a number of orders and its chance, such as \"2 at 50%\"", part)

    count = parse_count(number)
    if possibilities.any(earlier => earlier.count == count) {
      fail BadLine { reason: "the chance of {count.with_noun("order", "orders")} is given twice" }
    }

    possibilities.push(Possibility { count, chance: parse_chance(chance) })
  }

  Frozen.of(Odds.of(possibilities, room)) catch WrongSum(e) {
    sum = "{e.sum.percent_text()} ({e.sum.exact_text()})"
    fail BadLine { reason: "the chances add up to {sum}, and have to make exactly 100%" }
  }
}

fn parse_orders_in(span: Str, value: Str, room: Int) -> Statement {
  (from, to) = span.cut('-')
  (first, last) = (parse_weeks(from), parse_weeks(to else from))
  if first > last { fail expected("the earlier week first", span) }
  :orders_in(first, last, parse_orders(value, room))
}

fn parse_schedule(name: Str, text: Str) -> Schedule {
  if name.char_list().any(letter => letter.is_unsafe_to_print()) {
    fail BadLine { reason: "the schedule's name has a character that can't be printed" }
  }

  parts = text.split(',').list()
  var schedule = Schedule { name, counts: parse_counts(parts[0]) }
  if schedule.visible_name().is_empty() {
    fail BadLine { reason: "expected \"schedule NAME\", but the name is blank" }
  }

  if schedule.written_weeks() == 0 { fail expected("each week's wheels, such as \"4 0 2\"", text) }

  var has_age = false
  for part in parts[1..] {
    match part.words().list() {
      ["repeated"] if not schedule.is_repeated => schedule.is_repeated = true
      ["at", "age", age] if not has_age => (schedule.age, has_age) = (parse_count(age), true)
      else => fail expected("\"repeated\" or \"at age N\" after a comma, once each", part)
    }
  }

  schedule
}

fn parse_counts(text: Str) -> Counts {
  ranges = text.words().map(word => parse_range(word))
  lows = ranges.map(((low, _)) => low)
  if not text.has('-') { return :plain(lows) }
  :ranges(Choices { bottom: lows, top: ranges.map(((_, high)) => high) })
}

// A single count is both ends of its range.
fn parse_range(text: Str) -> (Count, Count) {
  (from, to) = text.cut('-')
  if from.is_empty() or to == "" { fail expected("a count, or a range such as \"0-4\"", text) }
  (low, high) = (parse_count(from), parse_count(to else from))
  if low > high { fail expected("the smaller count first", text) }
  (low, high)
}

fn parse_rules(text: Str) -> List<Rule> {
  var rules = Set<Rule>()
  for part in text.split(',') {
    rule = parse_rule(part)
    if rules.has(rule) { fail BadLine { reason: "{rule.title()} is listed twice" } }
    rules.add(rule)
  }

  rules.keys()
}

fn parse_rule(text: Str) -> Rule {
  match text.words().list() {
    ["oldest-first"] => :oldest_first
    ["freshest-first"] => :freshest_first
    ["oldest-first", "above", most] => :oldest_first_above(parse_count(most))
    else => fail expected("oldest-first or freshest-first, or oldest-first above a number", text)
  }
}
