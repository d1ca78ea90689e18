// Turns the share of all wheels that are ripe by each age into the chance that a wheel ripens at
// that age if it's still unripe. Both lists are by age, from 0.
import ./fraction { Fraction, Ratio }

pub type Problem = falls | after_all_ripe

// The share at this age can't follow the one before it.
pub data BadShare { age: Int, problem: Problem }

spec fn rest_of(share: Fraction) -> Ratio {
  Ratio {
    numerator: share.denominator.value() - share.numerator.value(),
    denominator: share.denominator.value(),
  }
}

// The share of the wheels that are still unripe once they've had each of these chances.
spec fn unripe_after(chances: [Fraction]) -> Ratio {
  last = chances.last() else return Ratio { numerator: 1, denominator: 1 }
  unripe_after(chances[..chances.size - 1]).times(rest_of(last))
}

spec fn can_follow(earlier: Fraction, later: Fraction) -> Bool {
  earlier.is_at_most(later) and not earlier.is_one()
}

pub fn chances(shares: [Fraction]) -> List<Fraction> {
  claim succeeds == every age in 1..shares.size { can_follow(shares[age - 1], shares[age]) }

  // Of the wheels that come in at age 0, exactly the share that was given is ripe by each age.
  claim if succeeds {
    result.size == shares.size
      and every age, share in shares { unripe_after(result[..age + 1]).equals(rest_of(share)) }
  }

  var found = List<Fraction>(), earlier = Fraction.whole(0)
  for age, share in shares {
    invariant found.size == age
      and earlier == if age == 0 { Fraction.whole(0) } else { shares[age - 1] }
    invariant every younger, given in shares[..age] {
      unripe_after(found[..younger + 1]).equals(rest_of(given))
    }

    if earlier.is_one() { fail BadShare { age, problem: :after_all_ripe } }
    found.push(chance_between(earlier, share) else fail BadShare { age, problem: :falls })
    earlier = share
  }

  found
}

// Returns (later - earlier) / (1 - earlier), or none if the later share is less.
fn chance_between(earlier: Fraction, later: Fraction) -> Fraction? {
  claim (result is not none) == earlier.is_at_most(later)
  claim if result is some(chance) {
    rest_of(earlier).times(rest_of(chance)).equals(rest_of(later))
  }

  unripe = earlier.denominator.checked_sub(earlier.numerator) else panic("a share is at most 1")
  newly_ripe = try later.numerator.mul(earlier.denominator)
    .checked_sub(earlier.numerator.mul(later.denominator))
  Fraction { numerator: newly_ripe, denominator: unripe.mul(later.denominator) }
}
