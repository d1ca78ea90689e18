// Whether a season's figures meet the shortage limit, and which of two seasons is the better.
import ./fraction { Fraction, order_carries_over }
import ./outlook { Summary }

pub type ShortageLimit =
  | chance(Fraction)     // Of turning anyone away during the season.
  | customers(Fraction)  // That are expected to be turned away during the season.

pub fn ShortageLimit.allows(self, summary: Summary) -> Bool {
  claim result == is_within(summary, self)

  match self {
    :chance(most) => summary.shortage_chance.compare(most) <= 0
    :customers(most) => summary.disappointed.compare(most) <= 0
  }
}

pub fn ShortageLimit.is_zero(self) -> Bool {
  match self {
    :chance(most) | :customers(most) => most.is_zero()
  }
}

pub spec fn is_within(summary: Summary, limit: ShortageLimit) -> Bool {
  match limit {
    :chance(most) => summary.shortage_chance.is_at_most(most)
    :customers(most) => summary.disappointed.is_at_most(most)
  }
}

pub spec fn wins_any_tie(best: Summary, other: Summary, is_first: Bool) -> Bool {
  if not other.discarded.is_at_most(best.discarded) { return true }
  if best.brought != other.brought { return best.brought < other.brought }
  best.disappointed.is_at_most(other.disappointed)
    and if other.disappointed.is_at_most(best.disappointed) { is_first }
}

// A plan that beats the leader also comes ahead of those that the leader did, though it's later.
pub proof fn lead_carries_over(next: Summary, leader: Summary, other: Summary) {
  require next.discarded.is_at_most(leader.discarded) and wins_any_tie(next, leader, false)
  require leader.discarded.is_at_most(other.discarded) and wins_any_tie(leader, other, true)
  claim next.discarded.is_at_most(other.discarded) and wins_any_tie(next, other, false)

  // It wastes no more than the other, and if they tie then all three do.
  order_carries_over(next.discarded, leader.discarded, other.discarded)
  order_carries_over(leader.discarded, other.discarded, next.discarded)
  order_carries_over(other.discarded, next.discarded, leader.discarded)

  // The same then goes for the customers who are turned away.
  order_carries_over(next.disappointed, leader.disappointed, other.disappointed)
}

// Less waste wins. A tie goes to fewer wheels brought in, and then to fewer disappointed customers.
pub fn beats(one: Summary, other: Summary) -> Bool {
  claim result == (one.discarded.is_at_most(other.discarded) and wins_any_tie(one, other, false))

  by_waste = one.discarded.compare(other.discarded)
  by_customers = one.disappointed.compare(other.disappointed)
  (by_waste, one.brought, by_customers) < (0, other.brought, 0)
}
