// Exact fractions that are zero or more, for odds and expected numbers of wheels.
import big { Nat }

// A fraction isn't kept in lowest terms, so compare two with `compare` and not with `==`.
pub data Fraction { numerator: Nat, denominator: Nat } where not denominator.is_zero()

// A fraction for claims to calculate with.
pub spec data Ratio { numerator: Int, denominator: Int }

pub spec fn Fraction.value(self) -> Ratio {
  Ratio { numerator: @numerator.value(), denominator: @denominator.value() }
}

pub spec fn Ratio.plus(self, other: Ratio) -> Ratio {
  Ratio {
    numerator: @numerator * other.denominator + other.numerator * @denominator,
    denominator: @denominator * other.denominator,
  }
}

pub spec fn Ratio.times(self, other: Ratio) -> Ratio {
  Ratio { numerator: @numerator * other.numerator, denominator: @denominator * other.denominator }
}

pub spec fn Ratio.equals(self, other: Ratio) -> Bool {
  @denominator > 0
    and other.denominator > 0
    and @numerator * other.denominator == other.numerator * @denominator
}

pub proof fn equality_carries_over(first: Ratio, second: Ratio, third: Ratio) {
  about first.equals(second), second.equals(third)
  claim if first.equals(second) and second.equals(third) { first.equals(third) }
}

pub proof fn equals_have_equal_sums(one: Ratio, other: Ratio, added: Ratio) {
  about one.equals(other), one.plus(added)
  claim if one.equals(other) and added.denominator > 0 { one.plus(added).equals(other.plus(added)) }
}

pub proof fn equals_have_equal_products(one: Ratio, other: Ratio, factor: Ratio) {
  about one.equals(other), one.times(factor)
  claim if one.equals(other) and factor.denominator > 0 {
    one.times(factor).equals(other.times(factor))
  }
}

pub fn nat(number: Int) -> Nat {
  require number >= 0
  claim result.value() == number

  Nat.from_u64(u64(number))
}

pub fn Fraction.whole(number: Size) -> Fraction {
  Fraction { numerator: nat(number), denominator: nat(1) }
}

// Reads a number such as "12" or "12.5".
pub fn parse_decimal(text: Str) -> Fraction? {
  (whole, after_point) = text.cut('.')
  places = after_point else ""
  if whole.is_empty() or after_point == "" { return none }
  Fraction {
    numerator: try Nat.parse_decimal(whole + places),
    denominator: nat(10).pow(places.size),
  }
}

// Reads a chance such as "12.5%" or "1/8". A bare number is refused, since "1" could be 1% or 100%.
pub fn parse_chance(text: Str) -> Fraction? {
  claim if result is some(chance) { chance.numerator.value() <= chance.denominator.value() }

  var numerator = Nat.zero(), denominator = Nat.zero()
  if text.strip_suffix("%") is some(digits) {
    percent = try parse_decimal(digits)
    (numerator, denominator) = (percent.numerator, percent.denominator.mul(nat(100)))
  } else {
    (above, below) = text.cut('/')
    (numerator, denominator) = (try Nat.parse_decimal(above), try Nat.parse_decimal(try below))
  }

  if denominator.is_zero() or numerator.compare(denominator) > 0 { return none }
  Fraction { numerator, denominator }
}

pub spec fn Fraction.is_at_most(self, other: Fraction) -> Bool {
  @numerator.value() * other.denominator.value() <= other.numerator.value() * @denominator.value()
}

pub proof fn order_carries_over(first: Fraction, second: Fraction, third: Fraction) {
  claim if first.is_at_most(second) and second.is_at_most(third) { first.is_at_most(third) }
}

// Returns -1, 0 or 1, as this fraction is less than, equal to or greater than the other.
pub fn Fraction.compare(self, other: Fraction) -> Int {
  claim (result <= 0) == @is_at_most(other)
  claim (result >= 0) == other.is_at_most(self)

  @numerator.mul(other.denominator).compare(other.numerator.mul(@denominator))
}

pub fn Fraction.is_zero(self) -> Bool {
  claim result == (@numerator.value() == 0)

  @numerator.is_zero()
}

pub fn Fraction.is_one(self) -> Bool {
  claim result == (@numerator.value() == @denominator.value())

  @numerator.compare(@denominator) == 0
}

pub fn Fraction.in_lowest_terms(self) -> Fraction {
  claim result.value().equals(@value())

  common = @numerator.gcd(@denominator)
  Fraction {
    numerator: exact_quotient(@numerator, common),
    denominator: exact_quotient(@denominator, common),
  }
}

// The library's `gcd` isn't proved, so this checks that dividing by it rounds nothing away.
pub fn exact_quotient(dividend: Nat, divisor: Nat) -> Nat {
  claim result.value() * divisor.value() == dividend.value() and divisor.value() > 0

  division = dividend.div_rem(divisor) else panic("no divisor is zero")
  if not division.remainder.is_zero() { panic("the divisor is a factor of the dividend") }
  division.quotient
}

// Divides, and rounds down.
fn quotient(dividend: Nat, divisor: Nat) -> Nat {
  (dividend.div_rem(divisor) else panic("no divisor is zero")).quotient
}

// Returns text such as "3/8", or "3" for a whole number.
pub fn Fraction.exact_text(self) -> Text {
  lowest = @in_lowest_terms()
  if lowest.denominator == nat(1) { return "{lowest.numerator}" }
  "{lowest.numerator}/{lowest.denominator}"
}

// Rounds to two places, with a half going up. Only zero itself is written as "0.00".
pub fn Fraction.decimal_text(self) -> Text {
  hundredths = quotient(@numerator.mul(nat(200)).add(@denominator), @denominator.mul(nat(2)))
  if hundredths.is_zero() and not @is_zero() { return "<0.01" }

  digits = hundredths.decimal().pad_start(3, '0')
  "{digits[..digits.size - 2]}.{digits[digits.size - 2..]}"
}

// Only what's impossible is written as "0.00%", and only what's certain as "100.00%".
pub fn Fraction.percent_text(self) -> Text {
  percent = Fraction { ..self, numerator: @numerator.mul(nat(100)) }.decimal_text()
  if percent != "100.00" or @is_one() { return "{percent}%" }
  if @numerator.compare(@denominator) < 0 { ">99.99%" } else { ">100.00%" }
}
