fn chance(text: Str) -> Fraction { fraction.parse_chance(text) else panic("not a chance") }

fn Odds.texts(self) -> List<Text> {
  @weights.map(weight => Fraction { numerator: weight, denominator: @total }.exact_text())
}

fn odds_of(listed: [(Count, Str)]) -> Odds {
  Odds.of(listed.map(((count, text)) => Possibility { count, chance: chance(text) }))
}

test "chances in any order and form are put over their smallest common denominator" {
  odds = odds_of([(3, "1/3"), (0, "50%"), (1, "2/12")])
  expect odds.texts() == ["1/2", "1/6", "0", "1/3"]
  expect odds.total == nat(6)
}

test "chances have to add up to exactly 1" {
  expect odds_of([]) fails WrongSum { .. }
  expect odds_of([(0, "33.33%"), (1, "2/3")]) fails WrongSum { .. }
  expect odds_of([(0, "33.34%"), (1, "2/3")]) fails WrongSum { .. }
}

test "wheels ripen independently of each other" {
  rows = ripening_odds(chance("1/3"), 3)
  expect rows[0].texts() == ["1"]
  expect rows[1].texts() == ["2/3", "1/3"]
  expect rows[3].texts() == ["8/27", "4/9", "2/9", "1/27"]
  expect rows.all(row => row.total == nat(27))
}

test "at 0% no wheel ripens, and at 100% they all do" {
  expect ripening_odds(chance("0%"), 2)[2].texts() == ["1", "0", "0"]
  expect ripening_odds(chance("100%"), 2)[2].texts() == ["0", "0", "1"]
}
