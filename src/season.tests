// Compares forecasts with a plain model, which plays out every possible season one at a time. It
// settles each wheel's ripening week and each week's orders beforehand, and merges nothing.
import ./fraction { nat }
import ./odds { Possibility }

type Sixths = Int where 0 <= it <= 6
type Small = Int where 0 <= it <= 2
type Orders = Int where 0 <= it <= 3

// There are `usual` orders in so many sixths of all seasons, and `other` orders in the rest.
data Week { delivery: Small, usual: Orders, other: Orders, sixths: Sixths }

data Case {
  window: Window,
  ripening: [Sixths; 2],  // At ages 0 and 1. Every wheel is ripe by age 2.
  unripe_ages: [Small?; 2],
  ready_weeks_left: [Window?; 2],
  arrival_age: Small,
  weeks: [Week; 4],
  rule: Rule,
  leftovers: Leftovers,
}

type Window = Int where 1 <= it <= 3

// One way that a thing can go, and its weight.
data Choice { value: Int, weight: Int }

data Wheel { arrives: Int, ripening_weeks: List<Choice> }

// The weighted sums over all seasons.
data Totals {
  weight: Int = 0,
  sold: Int = 0,
  discarded: Int = 0,
  remaining: Int = 0,
  disappointed: Int = 0,
  with_waste: Int = 0,
  with_shortage: Int = 0,
}

// The model's work triples with each wheel, so deliveries stop once four wheels have come.
fn Case.deliveries(self) -> List<Count> {
  var deliveries = List<Count>()
  for week in @weeks { deliveries.push(min(week.delivery, 4 - deliveries.sum())) }
  deliveries
}

fn Case.unripe_wheel(self, arrives: Int, age: Int) -> Wheel {
  var ripening_weeks = List<Choice>(), still_unripe = 36
  for later_age in age..=2 {
    weight = if later_age == 2 { still_unripe } else { still_unripe * @ripening[later_age] / 6 }
    ripening_weeks.push(Choice { value: arrives + later_age - age, weight })
    still_unripe -= weight
  }

  Wheel { arrives, ripening_weeks }
}

fn Case.wheels(self, last_week: Int) -> List<Wheel> {
  var wheels = List<Wheel>()
  for held in @unripe_ages {
    if held is some(age) { wheels.push(@unripe_wheel(1, age)) }
  }

  for held in @ready_weeks_left {
    weeks_left = held else continue
    ripened = min(weeks_left, @window) - @window + 1
    wheels.push(Wheel { arrives: 1, ripening_weeks: [Choice { value: ripened, weight: 1 }] })
  }

  for week in 1..=last_week {
    for _ in 0..@deliveries()[week - 1] { wheels.push(@unripe_wheel(week, @arrival_age)) }
  }

  wheels
}

// Returns every way to take one choice from each list, with the product of their weights.
fn combinations(lists: [List<Choice>]) -> List<(List<Int>, Int)> {
  var ways: List<(List<Int>, Int)> = [([], 1)]
  for choices in lists {
    ways = ways.flat_map(((values, weight)) => {
      possible = choices.filter(choice => choice.weight > 0)
      possible.map(choice => (values + [choice.value], weight * choice.weight))
    })
  }

  ways
}

fn Case.play(self, ripened: [Int], orders: [Int], weight: Int, edit totals: Totals) {
  var unsold = copy ripened
  var disappointed = 0
  for week in 1..=orders.size {
    on_shelf = unsold.count(since => since <= week and week - since < @window)
    is_crowded = @rule is :oldest_first_above(most) and on_shelf > most
    for _ in 0..orders[week - 1] {
      for_sale = unsold.filter(since => since <= week and week - since < @window)
      chosen = if @rule is :oldest_first or is_crowded { for_sale.min() } else { for_sale.max() }
      if chosen is some(since) and unsold.find(since) is some(at) {
        _ = unsold.remove(at)
      } else {
        disappointed += 1
      }
    }
  }

  is_closed = @leftovers is :wasted and orders.size == @weeks.size
  discarded = unsold.count(since => is_closed or since + @window - 1 <= orders.size)
  totals.weight += weight
  totals.sold += weight * (ripened.size - unsold.size)
  totals.discarded += weight * discarded
  totals.remaining += weight * (unsold.size - discarded)
  totals.disappointed += weight * disappointed
  if discarded > 0 { totals.with_waste += weight }
  if disappointed > 0 { totals.with_shortage += weight }
}

fn Case.model(self, last_week: Int) -> Totals {
  order_lists = combinations(@weeks[..last_week].map(week => {
    choices: List<Choice> = [
      Choice { value: week.usual, weight: week.sixths },
      Choice { value: week.other, weight: 6 - week.sixths },
    ]
    choices
  }))

  var totals = Totals {}
  for (ripened, ripening_weight) in combinations(@wheels(last_week).map(it => it.ripening_weeks)) {
    for (orders, weight) in order_lists {
      @play(ripened, orders, ripening_weight * weight, edit totals)
    }
  }

  totals
}

fn ratio(numerator: Int, denominator: Int) -> Fraction {
  Fraction { numerator: nat(numerator), denominator: nat(denominator) }
}

fn Case.forecast(self) -> List<Summary> {
  var stock = List<Stock>(), orders = List<Frozen<Odds>>()
  for held in @unripe_ages {
    if held is some(age) { stock.push(Stock { ripeness: :unripe(age), count: 1 }) }
  }

  for held in @ready_weeks_left {
    if held is some(left) {
      stock.push(Stock { ripeness: :ready(min(left, @window)), count: 1 })
    }
  }

  for week in @weeks {
    orders.push(Frozen.of(Odds.of([
      Possibility { count: week.usual, chance: ratio(week.sixths, 6) },
      Possibility { count: week.other, chance: ratio(6 - week.sixths, 6) },
    ])))
  }

  ripening: List<Fraction> = [ratio(@ripening[0], 6), ratio(@ripening[1], 6), ratio(1, 1)]
  deliveries = Deliveries { schedule_name: "test", age: @arrival_age, counts: @deliveries() }
  season = Season { window: @window, ripening, stock, orders, leftovers: @leftovers }
  season.forecast(deliveries, @rule, memory.limit)
}

fn check_against_model(case: Case) {
  summaries = case.forecast()
  expect summaries.size == 4
  for at, summary in summaries {
    totals = case.model(at + 1)
    expect summary.brought == case.wheels(at + 1).size
    for (found, sum) in [
      (summary.sold, totals.sold),
      (summary.discarded, totals.discarded),
      (summary.remaining, totals.remaining),
      (summary.disappointed, totals.disappointed),
      (summary.waste_chance, totals.with_waste),
      (summary.shortage_chance, totals.with_shortage),
    ] {
      expect found.exact_text() == ratio(sum, totals.weight).exact_text()
    }
  }
}

test "each week's figures are exactly the model's" (case: Case) {
  set_time_limit(120s)
  check_against_model(case)
}

// Most numbers are above anything that these shelves hold.
test "each week's figures are the model's when the shelf is crowded at a few wheels" (
  case: Case,
  most: Orders,
) {
  set_time_limit(120s)
  check_against_model(Case { ..case, rule: :oldest_first_above(most) })
}

test "each week's figures are the model's in a season in which everything is uncertain" {
  check_against_model(Case {
    window: each(1..=3),
    ripening: [1, 4],
    unripe_ages: [0, 1],
    ready_weeks_left: [1, 3],
    arrival_age: 0,
    weeks: [Week { delivery: 2, usual: 1, other: 3, sixths: 5 }; 4],
    rule: each(cellar.usual_rules + [:oldest_first_above(2), :oldest_first_above(3)]),
    leftovers: each(Leftovers.all),
  })
}

test "wasting the leftovers changes no earlier week, no sale and no shortage" (case: Case) {
  kept = Case { ..case, leftovers: :kept }.forecast()
  wasted = Case { ..case, leftovers: :wasted }.forecast()
  expect wasted[..3] == kept[..3]
  expect wasted[3].sold == kept[3].sold and wasted[3].disappointed == kept[3].disappointed
  expect wasted[3].shortage_chance == kept[3].shortage_chance
}

test "above 0 is oldest-first, and above all that's brought in is freshest-first" (case: Case) {
  oldest = Case { ..case, rule: :oldest_first }.forecast()
  expect Case { ..case, rule: :oldest_first_above(0) }.forecast() == oldest

  freshest = Case { ..case, rule: :freshest_first }.forecast()
  for most in [oldest[3].brought, 65_535] {
    expect Case { ..case, rule: :oldest_first_above(most) }.forecast() == freshest
  }
}
