// A season, and how it goes under one schedule and one rule for filling orders.
import ./cellar { Cellar, Count, Rule, Weeks }
import ./fraction { Fraction, Ratio }
import ./memory { OutOfRoom, TooLarge }
import ./odds { Odds }
import ./outlook { Outlook, Summary }

// Wheels that are in the cellar as week 1 begins.
pub data Stock { ripeness: Ripeness, count: Count }
pub type Ripeness = unripe(age: Count) | ready(weeks_left: Weeks)

// What becomes of the wheels that are still there after the last week's orders.
pub type Leftovers = kept | wasted

pub data Season {
  window: Weeks,
  // For each age from 0, the chance that a wheel ripens if it hasn't yet.
  ripening: List<Fraction>,
  stock: List<Stock>,
  orders: List<Frozen<Odds>>,  // For each week of the season.
  leftovers: Leftovers = :kept,
}

// The new wheels that a plain schedule brings in, laid out over the season.
pub data Deliveries {
  schedule_name: Text,
  age: Count,           // The age of the wheels when they arrive, unripe.
  counts: List<Count>,  // For each week of the season.
}

pub spec fn Season.opening_wheels(self) -> Int { @stock.sum(stock => stock.count) }

// The opening stock, and the deliveries of the first so many weeks.
spec fn Season.brought_in(self, deliveries: Deliveries, weeks: Int) -> Int {
  @opening_wheels() + deliveries.counts.first_items(max(weeks, 0)).sum()
}

spec fn expected_orders(weeks: [Frozen<Odds>]) -> Ratio {
  claim result.denominator > 0

  last = weeks.last() else return Ratio { numerator: 0, denominator: 1 }
  expected_orders(weeks[..weeks.size - 1]).plus(last.expected())
}

// Returns a summary of the season so far, for the end of each week. It fails if that would take
// more than `room` bytes. A search may give some `phantoms` for each week, which are wheels that
// count toward a crowded shelf though they aren't there.
pub fn Season.forecast(
  self,
  deliveries: Deliveries,
  rule: Rule,
  room: Int,
  phantoms: [Size] = [],
) -> List<Summary> {
  require deliveries.counts.size == @orders.size
  require phantoms.is_empty() or phantoms.size == @orders.size
  claim if succeeds { result.size == @orders.size }
  claim if succeeds {
    every at, summary in result { summary.brought == @brought_in(deliveries, at + 1) }
  }

  // The expected wheels sold and customers turned away add up exactly to the expected orders.
  claim if succeeds {
    every at, summary in result {
      summary.sold.value()
        .plus(summary.disappointed.value())
        .equals(expected_orders(@orders[..at + 1]))
    }
  }

  // If leftovers are wasted, every wheel that was brought in ends up sold or discarded.
  claim if succeeds and @leftovers is :wasted and result.last() is some(end) {
    end.remaining.is_zero()
  }

  // They're only wasted if the season says so, and only after the last week's orders.
  claim before Outlook.closing_summary(_) {
    @leftovers is :wasted and Season.play_week.calls.size == @orders.size
  }

  // In no mixture does a wheel ripen at an age whose chance is 0%.
  claim before Cellar.ripen(_, age, _) {
    @ripening.get(age) is some(chance) and not chance.is_zero()
  }

  // No wheel comes in ready, except the opening stock.
  claim before Cellar.bring_ready(_, weeks_left, count) {
    Season.play_week never called and @stock.has(Stock { ripeness: :ready(weeks_left), count })
  }

  // The weeks are played in order, each with its own delivery and orders.
  claim before Season.play_week(season, _, its_deliveries, its_rule, week) {
    identical(season, self)
      and its_deliveries == deliveries
      and its_rule == if phantoms.is_empty() { rule } else { rule.with_phantoms(phantoms[week]) }
      and week == Season.play_week.calls.size
  }

  var outlook = @opening_outlook(room) catch OutOfRoom(_) { fail deliveries.too_large(1) }
  var summaries = List<Summary>()
  for week in 0..@orders.size {
    invariant summaries.size == week and outlook.brought == @brought_in(deliveries, week)
    invariant Season.play_week.calls.size == week
    invariant if @leftovers is :wasted and week == @orders.size and summaries.last() is some(end) {
      end.remaining.is_zero()
    }

    invariant outlook.customers().equals(expected_orders(@orders[..week]))
    invariant every at, summary in summaries {
      summary.sold.value()
        .plus(summary.disappointed.value())
        .equals(expected_orders(@orders[..at + 1]))
    }

    {
      weeks_rule = if phantoms.is_empty() { rule } else { rule.with_phantoms(phantoms[week]) }
      @play_week(edit outlook, deliveries, weeks_rule, week)
      is_closing = @leftovers is :wasted and week == @orders.size - 1
      summary = if is_closing { outlook.closing_summary() } else { outlook.summary() }
      prove summary.brought == @brought_in(deliveries, week + 1)
      outlook.set_aside(summary.bytes())
      summaries.push(summary)
    } catch OutOfRoom(_) {
      fail deliveries.too_large(week + 1)
    }
  }

  summaries
}

fn Deliveries.too_large(self, week: Int) -> TooLarge {
  TooLarge { schedule_name: @schedule_name, week }
}

// `week` counts from 0.
fn Season.play_week(self, edit outlook: Outlook, deliveries: Deliveries, rule: Rule, week: Size) {
  claim if succeeds {
    outlook.brought == old outlook.brought + deliveries.counts[week]
  }

  claim if succeeds {
    outlook.customers().equals((old outlook).customers().plus(@orders[week].expected()))
  }

  // First, the week's delivery comes in.
  claim before Outlook.bring_unripe(_, age, count) {
    age == deliveries.age and count == deliveries.counts[week]
  }

  // Then each age gets its own chance to ripen, once.
  claim before Outlook.ripen(_, age, chance) {
    Outlook.bring_unripe called
      and @ripening.get(age) == chance
      and Outlook.ripen(age: age) never called
  }

  // Only then are the week's orders filled.
  claim before Outlook.sell_and_end_week(_, its_rule, orders) {
    its_rule == rule
      and orders == @orders[week].value
      and Outlook.bring_unripe called
      and every age in 0..@ripening.size { Outlook.ripen(age: age) called }
  }

  // By then, no mixture has a wheel that's still unripe at an age whose chance is 100%.
  claim before Outlook.sell_and_end_week(ripened, _, _) {
    every age, chance in @ripening {
      if chance.is_one() { ripened.has_none_unripe(age) }
    }
  }

  claim if succeeds {
    Outlook.bring_unripe.calls.size == 1 and Outlook.sell_and_end_week.calls.size == 1
  }

  outlook.bring_unripe(deliveries.age, deliveries.counts[week])

  // Any order gives the same odds, but going from old to young keeps far fewer mixtures.
  for age, chance in reverse @ripening {
    invariant outlook.customers().equals((old outlook).customers())
    invariant every older in age..@ripening.size {
      if @ripening[older].is_one() { outlook.has_none_unripe(older) }
    }

    outlook.ripen(age, chance)
  }

  outlook.sell_and_end_week(rule, @orders[week].value)
}

fn Season.opening_outlook(self, room: Int) -> Outlook {
  claim if succeeds { result.brought == @opening_wheels() }
  claim if succeeds { result.customers().equals(expected_orders([])) }
  claim before Outlook.new(window, _) { window == @window }

  // Each line of the stock comes in once, as it was given.
  claim if succeeds {
    Outlook.bring_unripe.calls.size + Outlook.bring_ready.calls.size == @stock.size
  }

  claim before Outlook.bring_unripe(_, age, count) {
    @stock.get(Outlook.bring_unripe.calls.size + Outlook.bring_ready.calls.size)
      == Stock { ripeness: :unripe(age), count }
  }

  claim before Outlook.bring_ready(_, weeks_left, count) {
    @stock.get(Outlook.bring_unripe.calls.size + Outlook.bring_ready.calls.size)
      == Stock { ripeness: :ready(weeks_left), count }
  }

  var outlook = Outlook.new(@window, room)
  for stock in @stock {
    match stock.ripeness {
      :unripe(age) => outlook.bring_unripe(age, stock.count)
      :ready(weeks_left) => outlook.bring_ready(weeks_left, stock.count)
    }
  }

  outlook
}
