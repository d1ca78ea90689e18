// Compares the figures for whole cellar files with a second plain model, which is quick enough for
// real cheeses: ripe at 3 to 6 weeks, over months. The model in season.tests can only afford a few
// young wheels. This one counts wheels by age, tosses a coin for each in turn, and serves customers
// one at a time.
import big { Nat }
import ./cellar { Rule, usual_rules }
import ./cellar_file
import ./comparison
import ./fraction { Fraction, nat }

// Every chance is a percentage.
data Case {
  window: Int,
  ripening: List<Int>,  // By age, from 0. The last is 100.
  unripe: List<Int>,    // The opening stock by age, from 0.
  ready: List<Int>,     // The opening stock by weeks left, from 1.
  arrival_age: Int,
  weeks: List<Week>,
  rule: Rule,
}

data Week { delivery: Int, orders: List<Orders> }
data Orders { count: Int, percent: Int }

fn Case.file(self) -> Text {
  var lines: List<Text> = [
    "season: {@weeks.size} weeks",
    "window: {@window} weeks",
    "shortage limit: 100%",
    "rules: {@rule.title()}",
    "schedule test: {@weeks.map(week => "{week.delivery}").join(" ")}, at age {@arrival_age}",
  ]

  first_age = @ripening.find_where(percent => percent > 0) else panic("the last is 100")
  for age in first_age..@ripening.size { lines.push("ripening at age {age}: {@ripening[age]}%") }
  for age, count in @unripe { lines.push("unripe at age {age}: {count}") }
  for at, count in @ready { lines.push("ready with {at + 1} weeks left: {count}") }
  for at, week in @weeks {
    odds = week.orders.map(orders => "{orders.count} at {orders.percent}%")
    lines.push("orders in week {at + 1}: {odds.join(", ")}")
  }

  lines.join("\n")
}

// The lists are laid out as in a Case.
data Shelves { unripe: List<Int>, ready: List<Int>, had_shortage: Bool, had_waste: Bool }

// Each figure, and the chance of each way that the shelves can be, is a number out of `total`.
data Model {
  ways: Map<Shelves, Nat>,
  total: Nat = nat(1),
  sold: Nat = nat(0),
  wasted: Nat = nat(0),
  turned_away: Nat = nat(0),
}

fn add_to(edit sum: Nat, weight: Nat, times: Int) { sum = sum.add(weight.mul(nat(times))) }

fn add_way(edit ways: Map<Shelves, Nat>, take way: Shelves, weight: Nat, times: Int) {
  if times > 0 { add_to(edit ways.get_or_insert(way, nat(0)), weight, times) }
}

fn Model.divide_into_hundredths(edit self) {
  @total = @total.mul(nat(100))
  @sold = @sold.mul(nat(100))
  @wasted = @wasted.mul(nat(100))
  @turned_away = @turned_away.mul(nat(100))
}

// Decides about each unripe wheel of this age, from the last to the first.
fn Model.ripen(edit self, age: Int, percent: Int) {
  most = @ways.map((shelves, _) => shelves.unripe[age]).max() else 0
  for nth in reverse 0..most {
    var next = Map<Shelves, Nat>()
    for shelves, weight in @ways {
      chance = if nth < shelves.unripe[age] { percent } else { 0 }
      var ripened = shelves
      ripened.unripe[age] -= 1
      ripened.ready[ripened.ready.size - 1] += 1
      add_way(edit next, ripened, weight, chance)
      add_way(edit next, shelves, weight, 100 - chance)
    }

    @ways = next
    @divide_into_hundredths()
  }
}

fn Model.serve_and_age(edit self, rule: Rule, odds: [Orders]) {
  @divide_into_hundredths()
  var next = Map<Shelves, Nat>()
  for before, weight in @ways {
    for orders in odds {
      var shelves = before
      var sold = 0
      for _ in 0..orders.count {
        chosen = match rule {
          :oldest_first => shelves.ready.find_where(count => count > 0)
          :oldest_first_above(most) if before.ready.sum() > most =>
            shelves.ready.find_where(count => count > 0)
          :freshest_first | :oldest_first_above(_) =>
            shelves.ready.find_last_where(count => count > 0)
        }

        if chosen is some(at) {
          shelves.ready[at] -= 1
          sold += 1
        } else {
          shelves.had_shortage = true
        }
      }

      wasted = shelves.ready.remove(0)
      if wasted > 0 { shelves.had_waste = true }
      shelves.ready.push(0)
      expect shelves.unripe.pop() == 0
      shelves.unripe.insert(0, 0)

      add_to(edit @sold, weight, orders.percent * sold)
      add_to(edit @wasted, weight, orders.percent * wasted)
      add_to(edit @turned_away, weight, orders.percent * (orders.count - sold))
      add_way(edit next, shelves, weight, orders.percent)
    }
  }

  @ways = next
}

fn Model.play(edit self, case: Case, week: Week) {
  @ways = Map.of_pairs(@ways.map((before, weight) => {
    var shelves = before
    shelves.unripe[case.arrival_age] += week.delivery
    (shelves, weight)
  }))

  for age, percent in case.ripening { @ripen(age, percent) }
  @serve_and_age(case.rule, week.orders)
}

fn Model.weighted(self, measure: fn(Shelves) -> Int) -> Nat {
  var sum = nat(0)
  for shelves, weight in @ways { add_to(edit sum, weight, measure(shelves)) }
  sum
}

fn check_against_model(case: Case) {
  var opening = Shelves {
    unripe: case.unripe,
    ready: case.ready,
    had_shortage: false,
    had_waste: false,
  }

  opening.unripe.grow_to(case.ripening.size, 0)
  opening.ready.grow_to(case.window, 0)
  var model = Model { ways: Map.of_pairs([(opening, nat(1))]) }
  var brought = case.unripe.sum() + case.ready.sum()

  summaries = comparison.compare(cellar_file.parse(case.file())).plans[0].weeks
  expect summaries.size == case.weeks.size
  for at, summary in summaries {
    model.play(case, case.weeks[at])
    brought += case.weeks[at].delivery
    expect summary.brought == brought
    for (found, numerator) in [
      (summary.sold, model.sold),
      (summary.discarded, model.wasted),
      (summary.remaining, model.weighted(shelves => shelves.unripe.sum() + shelves.ready.sum())),
      (summary.disappointed, model.turned_away),
      (summary.waste_chance, model.weighted(shelves => Int(shelves.had_waste))),
      (summary.shortage_chance, model.weighted(shelves => Int(shelves.had_shortage))),
    ] {
      expect found.exact_text() == Fraction { numerator, denominator: model.total }.exact_text()
    }
  }
}

fn either(usual: Int, percent: Int, other: Int) -> List<Orders> {
  if usual == other { return [Orders { count: usual, percent: 100 }] }
  [Orders { count: usual, percent }, Orders { count: other, percent: 100 - percent }]
}

test "a cheese that ripens at 3 to 6 weeks has the model's figures over 13 weeks" {
  set_time_limit(120s)
  check_against_model(Case {
    window: each(2, 4),
    ripening: [0, 0, 0, 15, 40, 70, 100],
    unripe: [1, 0, 2, 1, 1, 1, 1],
    ready: [1, 2],
    arrival_age: each(0, 2),
    weeks: List.filled_by(13, week => Week {
      delivery: 1 + week % 2,
      orders: either(1, 65, week % 4),
    }),
    rule: each(usual_rules + [:oldest_first_above(3)]),
  })
}

test "every age up to half a year has its own chance" {
  check_against_model(Case {
    window: 2,
    ripening: List.filled_by(27, age => if age == 26 { 100 } else { age + 1 }),
    unripe: [],
    ready: [],
    arrival_age: each(0, 13),
    weeks: List.filled_by(28, week => Week {
      delivery: if week == 0 { 2 } else { 0 },
      orders: either(0, 80, 1),
    }),
    rule: :oldest_first,
  })
}

test "a large delivery ripens wheel by wheel" {
  set_time_limit(120s)
  check_against_model(Case {
    window: 2,
    ripening: [0, 0, 0, 35, 100],
    unripe: [],
    ready: [],
    arrival_age: 3,
    weeks: [40, 0, 0].map(delivery => Week { delivery, orders: either(9, 30, 17) }),
    rule: each(usual_rules + [:oldest_first_above(20)]),
  })
}

type Percent = Int where 0 <= it <= 100
type Age = Int where 0 <= it <= 6
type Window = Int where 1 <= it <= 6
type Few = Int where 0 <= it <= 4

data DrawnWeek { delivery: Few, usual: Few, percent: Percent, other: Few }

// The work grows steeply with uncertain wheels, so deliveries stop once eight have come.
test "a drawn season of uncertain wheels has the model's figures" (
  first_age: Age,
  percents: [Percent; 3],
  window: Window,
  unripe_ages: [Age?; 2],
  ready_weeks_left: [Window?; 2],
  arrival_age: Age,
  drawn: [DrawnWeek; 12],
  rule: Rule,
) {
  set_time_limit(120s)
  ripening = List.filled(first_age, 0) + percents.map(percent => Int(percent)) + [100]
  var weeks = List<Week>()
  for week in drawn {
    delivery = min(week.delivery, 8 - weeks.sum(earlier => earlier.delivery))
    weeks.push(Week { delivery, orders: either(week.usual, week.percent, week.other) })
  }

  check_against_model(Case {
    window,
    ripening,
    unripe: List.filled_by(
      ripening.size,
      age => unripe_ages.count(held => held is some(its) and its == age),
    ),
    ready: List.filled_by(
      window,
      at => ready_weeks_left.count(held => held is some(left) and left == at + 1),
    ),
    arrival_age: min(arrival_age, ripening.size - 1),
    weeks,
    rule,
  })
}

type Many = Int where 0 <= it <= 30
type Long = Int where 1 <= it <= 20

// With nothing left to chance there's one mixture, so everything else can be larger.
test "a drawn year of sure wheels and sure orders has the model's figures" (
  ripe_age: Long,
  window: Long,
  stock: [(Many, Many); 20],
  arrival_age: Many,
  drawn: [(Many, Many); 52],
  rule: Rule,
) {
  set_time_limit(120s)
  check_against_model(Case {
    window,
    ripening: List.filled(ripe_age, 0) + [100],
    unripe: stock[..ripe_age].map(counts => Int(counts.0)),
    ready: stock[..window].map(counts => Int(counts.1)),
    arrival_age: arrival_age % (ripe_age + 1),
    weeks: drawn.map(((delivery, count)) => Week { delivery, orders: either(count, 100, count) }),
    rule,
  })
}

type Share = Int where 0 <= it <= 99

// Nobody buys, and the window is one week, so a wheel is wasted in the week that it ripens.
test "the share of a delivery that's ripe by each age is the one that was given" (
  first_age: Age,
  drawn: List<Share>,
  wheels: Few,
) {
  given = drawn.sorted().map(percent => Int(percent)) + [100]
  shares = List.filled(first_age, 0) + given
  lines = List.filled_by(given.size, at => "ripe by age {first_age + at}: {given[at]}%")
  question = cellar_file.parse("""
    season: {shares.size} weeks
    window: 1 week
    shortage limit: 100%
    orders: 0 at 100%
    schedule once: {wheels}
    {lines.join("\n")}
    """)

  expect comparison.compare(question).plans[0].weeks.map(week => week.discarded.exact_text())
    == shares.map(
      percent => Fraction { numerator: nat(wheels * percent), denominator: nat(100) }.exact_text()
    )
}
