// A season, and how it goes under one schedule and one rule for filling orders.
import ./cellar { Count, Rule, Weeks }
import ./fraction { Fraction }
import ./odds { Odds }
import ./outlook { Outlook, Summary }

// Wheels that are in the cellar as week 1 begins.
pub data Stock { ripeness: Ripeness, count: Count }
pub type Ripeness = unripe(age: Count) | ready(weeks_left: Weeks)

pub data Season {
  window: Weeks,
  // For each age from 0, the chance that a wheel ripens if it hasn't yet.
  ripening: List<Fraction>,
  stock: List<Stock>,
  orders: List<Odds>,  // For each week of the season.
}

pub data Schedule {
  name: Text,
  age: Count,               // The age of the wheels when they arrive, unripe.
  deliveries: List<Count>,  // For each week of the season.
}

// The opening stock, and the deliveries of the first so many weeks.
spec fn Season.brought_in(self, schedule: Schedule, weeks: Int) -> Int {
  @stock.sum(stock => stock.count) + schedule.deliveries.first_items(max(weeks, 0)).sum()
}

// Returns a summary of the season so far, for the end of each week.
pub fn Season.forecast(self, schedule: Schedule, rule: Rule) -> List<Summary> {
  require schedule.deliveries.size == @orders.size
  claim result.size == @orders.size
  claim every at, summary in result { summary.brought == @brought_in(schedule, at + 1) }

  var outlook = @opening_outlook(), summaries = List<Summary>()
  for week, orders in @orders {
    invariant summaries.size == week and outlook.brought == @brought_in(schedule, week)

    outlook.bring_unripe(schedule.age, schedule.deliveries[week])

    // Any order gives the same odds, but going from old to young keeps far fewer mixtures.
    for age, chance in reverse @ripening { outlook.ripen(age, chance) }
    outlook.sell_and_end_week(rule, orders)
    summaries.push(outlook.summary())
  }

  summaries
}

fn Season.opening_outlook(self) -> Outlook {
  claim result.brought == @stock.sum(stock => stock.count)

  var outlook = Outlook.new(@window)
  for stock in @stock {
    match stock.ripeness {
      :unripe(age) => outlook.bring_unripe(age, stock.count)
      :ready(weeks_left) => outlook.bring_ready(weeks_left, stock.count)
    }
  }

  outlook
}
