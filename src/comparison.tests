import ./cellar { Count }
import ./fraction { Fraction }
import ./odds { Odds, Possibility }
import ./schedule { Schedule }
import ./season { Season }

fn chance(text: Str) -> Fraction { fraction.parse_chance(text) else panic("not a chance") }

// The season is one week, in which wheels of age 1 are ripe and 0 to 3 customers come.
fn recommended(deliveries: [(Count, Count)], limit: ShortageLimit) -> Int? {
  orders = Odds.of([0, 1, 2, 3].map(count => Possibility { count, chance: chance("1/4") }))
  ripening: List<Fraction> = [chance("0%"), chance("100%")]
  compare(Question {
    season: Season { window: 1, ripening, stock: [], orders: [Frozen.of(orders)] },
    schedules: deliveries.map(((count, age)) => Schedule {
      name: "",
      age,
      counts: :plain([count]),
    }),
    rules: [:oldest_first],
    limit,
  }).recommended
}

const ripe: List<(Count, Count)> = [(3, 1), (1, 1), (2, 1), (0, 1)]

test "the least waste wins, among the plans that meet the limit" {
  expect recommended(ripe, :chance(chance("0%"))) == 0
  expect recommended(ripe, :chance(chance("30%"))) == 2
  expect recommended(ripe, :chance(chance("100%"))) == 3
}

test "a plan that's exactly at the limit meets it, and one that's a hair over doesn't" {
  expect recommended(ripe, :chance(chance("50%"))) == 1
  expect recommended(ripe, :chance(chance("49.999999999999999999999%"))) == 2
  expect recommended(ripe, :customers(chance("3/4"))) == 1
  expect recommended(ripe, :customers(chance("74%"))) == 2
}

test "nothing is recommended if no plan meets the limit" {
  expect recommended([(1, 1), (2, 1)], :chance(chance("10%"))) is none
  expect recommended([], :chance(chance("100%"))) is none
}

test "a tie goes to fewer wheels, and then to the plan that's listed first" {
  expect recommended([(2, 0), (1, 0), (1, 0)], :chance(chance("100%"))) == 1
}

test "a tie goes to fewer wheels even if they disappoint more customers" {
  orders = Odds.of([Possibility { count: 2, chance: chance("100%") }])
  comparison = compare(Question {
    season: Season {
      window: 1,
      ripening: [chance("100%")],
      stock: [],
      orders: [Frozen.of(orders)],
    },
    schedules: [1, 2].map(count => Schedule { name: "{count}", counts: :plain([count]) }),
    rules: [:freshest_first, :oldest_first],
    limit: :chance(chance("100%")),
  })

  expect comparison.plans.map(plan => "{plan.schedule_name} {plan.rule.title()}")
    == ["1 freshest-first", "1 oldest-first", "2 freshest-first", "2 oldest-first"]
  expect comparison.recommended == 0
}
