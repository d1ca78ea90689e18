import ./odds { Possibility }

fn half() -> Fraction { Fraction { numerator: nat(1), denominator: nat(2) } }

fn either(one: Count, other: Count) -> Odds {
  Odds.of([one, other].map(count => Possibility { count, chance: half() }))
}

// Two wheels may ripen, and then either nobody comes or two customers do.
fn after_a_week() -> Outlook {
  var outlook = Outlook.new(window: 1, room: memory.limit)
  outlook.bring_unripe(age: 0, count: 2)
  outlook.ripen(age: 0, chance: half())
  outlook.sell_and_end_week(:oldest_first, either(0, 2))
  outlook
}

test "a week has the figures that were worked out by hand" {
  summary = after_a_week().summary()
  expect summary.brought == 2
  expect summary.sold.exact_text() == "1/2"
  expect summary.discarded.exact_text() == "1/2"
  expect summary.remaining.exact_text() == "1"
  expect summary.disappointed.exact_text() == "1/2"
  expect summary.waste_chance.exact_text() == "3/8"
  expect summary.shortage_chance.exact_text() == "3/8"
}

test "histories that end in the same mixture are merged" {
  expect after_a_week().mixtures.size == 3
}

test "a season with two shortages counts once toward the chance of one" {
  var outlook = Outlook.new(window: 1, room: memory.limit)
  for _ in 0..2 { outlook.sell_and_end_week(:oldest_first, either(0, 1)) }
  expect outlook.summary().disappointed.exact_text() == "1"
  expect outlook.summary().shortage_chance.exact_text() == "3/4"
}
