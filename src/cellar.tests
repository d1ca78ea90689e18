// Has two wheels in their last week, one with three weeks left and four that are unripe.
fn mixed_cellar() -> Cellar {
  var cellar = Cellar.new(3)
  cellar.bring_ready(weeks_left: 3, count: 1)
  cellar.bring_ready(weeks_left: 1, count: 2)
  cellar.bring_unripe(age: 0, count: 3)
  cellar.bring_unripe(age: 2, count: 1)
  cellar
}

test "unripe wheels aren't sold, however many orders there are" {
  var cellar = mixed_cellar()
  expect cellar.sell(each(usual_rules + [:oldest_first_above(2), :oldest_first_above(3)]), 10) == 3
  expect cellar.unripe.size == 4
}

test "the rule decides which wheels are left to go overripe" {
  (rule, discarded) = each((Rule.oldest_first, 0), (Rule.freshest_first, 1))
  var cellar = mixed_cellar()
  expect cellar.sell(rule, 2) == 2
  expect cellar.end_week() == discarded
}

// Three wheels are ready, and the first sale takes the shelf down to two.
test "a crowded shelf is judged by its ready wheels, once for all of a week's orders" {
  (most, discarded) = each((Count(0), 0), (Count(2), 0), (Count(3), 1), (Count(65_535), 1))
  var cellar = mixed_cellar()
  expect cellar.sell(:oldest_first_above(most), 2) == 2
  expect cellar.end_week() == discarded
}

test "a wheel is for sale for its whole window, starting in the week that it ripens" {
  window = each(1..=4)
  var cellar = Cellar.new(window)
  cellar.bring_unripe(age: 0, count: 1)
  cellar.ripen(age: 0, count: 1)
  for _ in 1..window { expect cellar.end_week() == 0 }
  expect cellar.end_week() == 1
  expect cellar.sell(:oldest_first, 1) == 0
}

test "unripe wheels grow older, and only those of the given age ripen" {
  var cellar = mixed_cellar()
  _ = cellar.end_week()
  cellar.ripen(age: 1, count: 2)
  expect [0, 1, 2, 3].map(age => cellar.count_unripe(age)) == [0, 1, 0, 1]
}

test "a mixture is the same whichever wheels came first" {
  var cellar = Cellar.new(3)
  cellar.bring_unripe(age: 2, count: 1)
  cellar.bring_unripe(age: 0, count: 3)
  cellar.bring_ready(weeks_left: 1, count: 2)
  cellar.bring_ready(weeks_left: 3, count: 1)
  expect cellar == mixed_cellar()
}
