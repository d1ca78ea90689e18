// The exact odds of each possible count: of orders in a week, or of wheels that ripen.
import big { Nat }
import ./cellar { Count }
import ./fraction { Fraction, Ratio, exact_quotient, nat }
import ./memory { OutOfRoom }

// The chance of a count is `weights[count] / total`.
pub type Odds { pub readonly weights: List<Nat>, pub readonly total: Nat }
  claim sum_of(@weights) == @total.value() and @total.value() > 0

pub spec fn sum_of(weights: [Nat]) -> Int { weights.sum(weight => weight.value()) }

// Adds up each count times its weight.
pub spec fn weighted_counts(weights: [Nat]) -> Int {
  last = weights.last() else return 0
  weighted_counts(weights[..weights.size - 1]) + (weights.size - 1) * last.value()
}

pub spec fn Odds.expected(self) -> Ratio {
  Ratio { numerator: weighted_counts(@weights), denominator: @total.value() }
}

pub fn Odds.bytes(self) -> Int { @weights.sum(weight => memory.for_number(weight)) }

pub data Possibility { count: Count, chance: Fraction }

// The chances that were given add up to `sum`, which isn't 1.
pub data WrongSum { sum: Fraction }

// Returns the odds of a count that's sure to be 0.
pub fn Odds.certain() -> Odds {
  claim result.weights.size == 1 and result.total.value() == 1

  Odds { weights: [nat(1)], total: nat(1) }
}

spec fn chance_in(weights: [Nat], total: Nat, count: Int) -> Ratio {
  Ratio { numerator: weight_at(weights, count), denominator: total.value() }
}

spec fn weight_at(weights: [Nat], count: Int) -> Int {
  if weights.get(count) is some(weight) { weight.value() } else { 0 }
}

// Adds up the chances that are given for this count.
spec fn chance_given(possibilities: [Possibility], count: Int) -> Ratio {
  claim result.denominator > 0

  last = possibilities.last() else return Ratio { numerator: 0, denominator: 1 }
  earlier = chance_given(possibilities[..possibilities.size - 1], count)
  if last.count == count { earlier.plus(last.chance.value()) } else { earlier }
}

pub fn Odds.of(possibilities: [Possibility], room: Int = memory.limit) -> Odds {
  // Each count has exactly the chance that was given for it, and any other is impossible.
  claim if succeeds {
    every count: Int {
      chance_in(result.weights, result.total, count).equals(chance_given(possibilities, count))
    }
  }

  // The smallest common denominator is used, since each week multiplies every weight by it.
  chances = possibilities.map(possibility => possibility.chance.in_lowest_terms())
  var total = nat(1)
  for chance in chances {
    total = total.mul(exact_quotient(chance.denominator, total.gcd(chance.denominator)))
  }

  if possibilities.size * memory.for_number(total) > room { fail OutOfRoom {} }

  var weights = List<Nat>()
  for at, possibility in possibilities {
    invariant every count: Int {
      chance_in(weights, total, count).equals(chance_given(possibilities[..at], count))
    }

    weight = chances[at].numerator.mul(exact_quotient(total, chances[at].denominator))
    spec added = Ratio { numerator: weight.value(), denominator: total.value() }
    spec earlier = weights
    prove added.equals(chances[at].value())
    prove added.equals(possibility.chance.value())
    proof shares_add_up(
      chance_in(weights, total, possibility.count),
      added,
      chance_given(possibilities[..at], possibility.count),
      possibility.chance.value(),
    )
    weights.grow_to(possibility.count + 1, Nat.zero())
    weights[possibility.count] = weights[possibility.count].add(weight)
    prove every count: Int {
      weight_at(weights, count)
        == weight_at(earlier, count) + if count == possibility.count { weight.value() } else { 0 }
    }
  }

  var sum = Nat.zero()
  for at, weight in weights {
    invariant sum.value() == sum_of(weights[..at])

    sum = sum.add(weight)
  }

  share = Fraction { numerator: sum, denominator: total }
  if sum.compare(total) != 0 { fail WrongSum { sum: share } }
  Odds { weights, total }
}

// Fractions with the same denominator can be added by their numerators.
proof fn shares_add_up(one: Ratio, other: Ratio, like_one: Ratio, like_other: Ratio) {
  require one.denominator == other.denominator, one.equals(like_one), other.equals(like_other)
  claim Ratio { ..one, numerator: one.numerator + other.numerator }.equals(
    like_one.plus(like_other)
  )
}

// The weight of the ways in which `ripe` out of `wheels` can ripen, if each wheel's own odds are
// `ripens` to `waits`. The last wheel either waits or ripens.
spec fn binomial(wheels: Int, ripe: Int, ripens: Int, waits: Int) -> Int {
  claim if ripe < 0 or ripe > max(wheels, 0) { result == 0 }

  if wheels <= 0 {
    return if ripe == 0 { 1 } else { 0 }
  }

  binomial(wheels - 1, ripe, ripens, waits) * waits
    + binomial(wheels - 1, ripe - 1, ripens, waits) * ripens
}

spec fn chance_that_ripen(ripe: Int, wheels: Int, chance: Ratio) -> Ratio {
  Ratio {
    numerator: binomial(wheels, ripe, chance.numerator, chance.denominator - chance.numerator),
    denominator: big.power(chance.denominator, wheels),
  }
}

// It makes no difference whether a chance is written as 1/2 or as 50/100.
proof fn terms_make_no_difference(ripe: Int, wheels: Int, one: Ratio, other: Ratio) {
  require one.equals(other)
  claim chance_that_ripen(ripe, wheels, one).equals(chance_that_ripen(ripe, wheels, other))

  if wheels > 0 {
    terms_make_no_difference(ripe, wheels - 1, one, other)
    terms_make_no_difference(ripe - 1, wheels - 1, one, other)
  }
}

// Returns the odds of how many wheels ripen out of 0 wheels, out of 1, and so on up to `most`, if
// each has this chance by itself. They all have the same total.
pub fn ripening_odds(chance: Fraction, most: Size) -> List<Odds> {
  claim result.size == most + 1
  claim every wheels, odds in result {
    odds.weights.size == wheels + 1 and odds.total.value() == result[0].total.value()
  }

  claim every wheels, odds in result {
    every ripe in 0..=wheels {
      chance_in(odds.weights, odds.total, ripe)
        .equals(chance_that_ripen(ripe, wheels, chance.value()))
    }
  }

  lowest = chance.in_lowest_terms()
  waits = lowest.denominator.checked_sub(lowest.numerator) else panic("a chance is at most 1")
  var rows = List<Odds>(), row = Odds.certain()
  spec base = lowest.denominator.value()
  for wheels in 0..most + 1 {
    invariant rows.size == wheels and row.weights.size == wheels + 1
    invariant row.total.value() == big.power(base, wheels)
    invariant every fewer, odds in rows {
      odds.weights.size == fewer + 1 and odds.total.value() == big.power(base, most)
    }

    invariant every ripe, weight in row.weights {
      weight.value() == binomial(wheels, ripe, lowest.numerator.value(), waits.value())
    }

    proof big.exponents_add(base, wheels, most - wheels)
    rows.push(row.scaled(lowest.denominator.pow(most - wheels)))
    prove every ripe in 0..=wheels {
      chance_in(rows[wheels].weights, rows[wheels].total, ripe)
        .equals(chance_that_ripen(ripe, wheels, chance.value()))
    } by {
      terms_make_no_difference(ripe, wheels, lowest.value(), chance.value())
      prove chance_in(rows[wheels].weights, rows[wheels].total, ripe)
        .equals(chance_that_ripen(ripe, wheels, lowest.value()))
    }

    row = row.with_another_wheel(ripens: lowest.numerator, waits: waits)
  }

  rows
}

// Returns the bytes that `ripening_odds` would take, if there's room for them.
pub fn ripening_odds_bytes(chance: Fraction, most: Size, room: Int) -> Int {
  bits = most * chance.in_lowest_terms().denominator.bit_length()
  weight_bytes = memory.for_words(bits.ceil_div(64))
  weights = (most + 2) * (most + 3) / 2
  if weights > room / weight_bytes { fail OutOfRoom {} }
  weights * weight_bytes
}

fn Odds.scaled(self, factor: Nat) -> Odds {
  require not factor.is_zero()
  claim result.weights.size == @weights.size
  claim result.total.value() == @total.value() * factor.value()
  claim every at, weight in result.weights {
    weight.value() == @weights[at].value() * factor.value()
  }

  var weights = List<Nat>()
  for at, weight in @weights {
    invariant weights.size == at and sum_of(weights) == sum_of(@weights[..at]) * factor.value()

    weights.push(weight.mul(factor))
  }

  Odds { weights, total: @total.mul(factor) }
}

// This is a step down Pascal's triangle. The new wheel's odds are `ripens` to `waits`.
fn Odds.with_another_wheel(self, ripens: Nat, waits: Nat) -> Odds {
  require not (ripens.is_zero() and waits.is_zero())
  claim result.weights.size == @weights.size + 1
  claim result.total.value() == @total.value() * (ripens.value() + waits.value())
  claim every at, weight in result.weights {
    weight.value()
      == weight_at(@weights, at) * waits.value() + weight_at(@weights, at - 1) * ripens.value()
  }

  var weights = List<Nat>(), from_one_fewer = Nat.zero()
  for at, weight in @weights {
    invariant sum_of(weights) + from_one_fewer.value()
      == sum_of(@weights[..at]) * (ripens.value() + waits.value())

    weights.push(weight.mul(waits).add(from_one_fewer))
    from_one_fewer = weight.mul(ripens)
  }

  weights.push(from_one_fewer)
  Odds { weights, total: @total.mul(ripens.add(waits)) }
}
