import random
import unicode
import ./helpers { as_plain }
import ./season { Deliveries }

const valid = """
  season: 5 weeks
  window: 2 weeks
  shortage limit: 10%
  ripening at age 3: 100%
  ripening at age 2: 1/3
  orders: 1 at 100%
  schedule once: 3 1
  """

fn mistake_in(text: Str) -> (Int?, Text) {
  _ = parse(text) catch Mistake(e) { return (e.line, e.reason) }
  (none, "accepted")
}

test "ages are put in order, and nothing ripens before the first" {
  expect parse(valid).season.ripening.map(chance => chance.exact_text()) == ["0", "0", "1/3", "1"]
}

test "a schedule stops after its last number, unless it's repeated" {
  schedules = parse("{valid}\nschedule again: 3 1, repeated, at age 3").schedules
  expect schedules.map(schedule => as_plain(schedule).deliveries(5)) == [
    Deliveries { schedule_name: "once", age: 0, counts: [3, 1, 0, 0, 0] },
    Deliveries { schedule_name: "again", age: 3, counts: [3, 1, 3, 1, 3] },
  ]
}

test "a schedule may have a million choices, and no more" {
  expect parse("{valid}\nschedule a: 1-1000 7 5-1004, repeated\nschedule b: 0-9").schedules.size
    == 3
  ranges = each("1-101 1-9901", "0-65535 0-65535 0-65535 0-65535 0-65535")
  expect parse("{valid}\nschedule a: {ranges}") fails TooManyChoices { schedule_name: "a" }
}

test "a mistake is reported before too many choices are" {
  expect mistake_in("{valid}\nschedule a: 0-1000 0-1000\nschedule b: 0-1, at age 4").0 == 9
}

test "the orders for particular weeks replace the usual ones" {
  orders = parse("orders in weeks 4-5: 2 at 100%\n{valid}").season.orders
  expect orders.map(odds => odds.weights.size - 1) == [1, 1, 1, 2, 2]
}

test "the stock is kept" {
  expect parse("{valid}\nunripe at age 3: 4\nready with 2 weeks left: 1").season.stock
    == [Stock { ripeness: :unripe(3), count: 4 }, Stock { ripeness: :ready(2), count: 1 }]
}

test "every rule is compared, unless the file lists them" {
  expect parse(valid).rules == [:oldest_first, :freshest_first]
  expect parse("{valid}\nrules: freshest-first").rules == [:freshest_first]
}

test "leftovers are kept unless the file says otherwise, which it may do once" {
  expect parse(each(valid, "{valid}\nleftovers: kept")).season.leftovers is :kept
  expect parse("{valid}\nleftovers: wasted").season.leftovers is :wasted
  expect mistake_in("leftovers: kept\nleftovers: {each("kept", "wasted")}")
    == (2, "an earlier line already gives what becomes of leftovers")
}

test "a file from Windows reads the same" {
  expect parse("\u{feff}" + valid.replace("\n", "\r\n")).schedules == parse(valid).schedules
}

// All of Unicode's white space, which ends at U+3000.
fn white_space() -> List<Char> {
  List
    .filled_by(0x3001, code => u32(code))
    .filter_map(code => Char.of(code))
    .filter(it => it.is_space())
}

test "a line that an editor may show is never lost or joined to another" {
  space = each(white_space())
  before = each("# A note.", "schedule twice: 1 # A note.", "schedule twice: 1")
  after = each("schedule last: 2", "orders in week 2: 3 at 100%", "unripe at age 1: 4", "2")
  text = "{valid}\n{before}{space}{after}"
  if space == '\t' or unicode.category(space) is :space_separator {
    if before.contains("#") { expect parse(text) == parse("{valid}\n{before}") }
  } else if space != '\n' {
    (line, reason) = mistake_in(text)
    expect line == 8 and reason.contains("line break")
  }
}

test "the lines can come in any order" (seed: u64) {
  text = "{valid}\nunripe at age 2: 1\norders in week 2: 3 at 100%\nrules: freshest-first"
  var lines = text.lines(), rng = random.new(seed)
  rng.shuffle(edit lines)
  expect parse(lines.join("\n")) == parse(text)
}

test "a line that doesn't fit the others is refused" {
  (line, reason) = each(
    ("season: 6 weeks", "an earlier line already gives the season's length"),
    ("window: 2 weeks", "an earlier line already gives the window"),
    ("shortage limit: 1 customer", "an earlier line already gives the shortage limit"),
    ("orders: 2 at 100%", "an earlier line already gives the usual orders"),
    ("ripening at age 2: 5%", "an earlier line already gives the ripening at age 2"),
    ("schedule once: 1", "an earlier line already gives a schedule called once"),
    ("ripening at age 4: 30%", "the last age needs 100%"),
    ("unripe at age 4: 1", "no wheel is unripe at age 4, since all ripen by age 3"),
    ("schedule old: 1, at age 4", "no wheel is unripe at age 4"),
    ("ready with 3 weeks left: 1", "the whole window is only 2 weeks"),
    ("orders in weeks 5-6: 1 at 100%", "this goes past the end of the season, which is 5 weeks"),
    ("schedule long: 1 1 1 1 1 1", "this goes past the end of the season"),
    ("window 2", "expected a line"),
  )

  (found_line, found_reason) = mistake_in("{valid}\n\n{line}")
  expect found_line == 9 and found_reason.starts_with(reason)
}

test "stock, the rules and a week's orders can't be given twice" {
  expect mistake_in("rules: oldest-first\nrules: freshest-first")
    == (2, "an earlier line already gives the list of rules")
  expect mistake_in("unripe at age 1: 1\nunripe at age 1: 2")
    == (2, "an earlier line already gives this stock")
  expect mistake_in("orders in weeks 1-3: 1 at 100%\norders in week 3: 2 at 100%")
    == (2, "an earlier line already gives the orders in week 3")
}

test "a schedule's name can't be given again by typing it another way" {
  again = each("Noe\u{308}l", "Noël\u{a0}")
  (line, reason) = mistake_in("{valid}\nschedule Noël: 0\nschedule {again}: 2")
  expect line == 9 and reason.starts_with("an earlier line already gives a schedule called")
}

const words: List<Text> = ["Noël", "Noel", "noël", "Pâques", "été", "2"]
const gaps: List<Text> = [" ", "\t ", "\u{a0}", "\u{202f} ", "\u{2009}"]
const unseen: List<Text> = ["", "\u{ad}", "\u{200b}", "\u{2060}", "\u{feff}"]

// Returns one of the many ways to type these words that all look alike.
fn retyped(name: [Text], edit rng: random.Rng) -> Text {
  var typed = ""
  for word in name + [""] {
    typed.add(gaps[rng.below(gaps.size)] + unseen[rng.below(unseen.size)])
    typed.add(if rng.below(2) == 0 { unicode.nfc(word) } else { unicode.nfd(word) })
  }

  typed
}

test "two schedules are accepted just when a reader can tell their names apart" (seed: u64) {
  var rng = random.new(seed)
  one = List.filled_by(1 + rng.below(2), _ => words[rng.below(words.size)])
  other = List.filled_by(rng.below(3), _ => words[rng.below(words.size)])
  (line, reason) = mistake_in("""
    {valid}
    schedule {retyped(one, edit rng)}: 1
    schedule {retyped(other, edit rng)}: 2
    """)

  if other.is_empty() {
    expect line == 9 and reason.contains("schedule NAME")
  } else if other == one {
    expect line == 9 and reason.starts_with("an earlier line already gives a schedule called")
  } else {
    expect reason == "accepted"
  }
}

test "nothing that's missing is guessed" {
  subject = each("season", "window", "shortage limit", "ripening", "orders", "schedule")
  (line, reason) = mistake_in(valid.replace(subject, "#"))
  expect line is none and reason.starts_with("a line such as \"{subject}")
}

test "a gap in the ages or the weeks is refused, and not guessed" {
  expect mistake_in("{valid}\nripening at age 0: 5%").1.contains("\"ripening at age 1:")
  expect mistake_in(valid.replace("orders", "orders in weeks 1-4")).1.contains("orders in week 5")
}

fn with_totals(shares: [(Int, Str)]) -> Text {
  lines = shares.map(((age, share)) => "ripe by age {age}: {share}")
  "{valid.replace("ripening", "#")}\n{lines.join("\n")}"
}

test "running totals, in any order, mean the chances that give those shares" {
  ripening = parse(with_totals([(3, "100%"), (1, "25%"), (2, "70%")])).season.ripening
  expect ripening.map(chance => chance.exact_text()) == ["0", "1/4", "3/5", "1"]
}

test "running totals that don't fit together are refused, in their own words" {
  (shares, line, reason): (List<(Int, Str)>, Int?, Str) = each(
    ([(2, "100%"), (2, "100%")], 9, "an earlier line already gives the share that's ripe by age 2"),
    ([(1, "25%"), (3, "100%")], none, "a line such as \"ripe by age 2: 50%\" is missing"),
    ([(1, "25%"), (2, "70%")], 9, "the last age needs 100%, since every wheel has to be ripe by"),
    (
      [(3, "100%"), (2, "33.33%"), (1, "1/3")],
      9,
      "this is less than the share that's ripe by age 1",
    ),
    ([(1, "1/1"), (2, "50%"), (3, "100%")], 9, "100% are already ripe by age 1"),
  )

  (found_line, found_reason) = mistake_in(with_totals(shares))
  expect found_line == line and found_reason.starts_with(reason)
}

test "the two kinds of ripening line can't be mixed, whichever comes first" {
  text = each("{valid}\nripe by age 3: 100%", "ripe by age 0: 0%\n{valid}")
  expect mistake_in(text).1.starts_with("a file can't have both")
}
