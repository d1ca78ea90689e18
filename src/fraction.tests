type Denominator = Int where 1 <= it <= 1_000_000

fn ratio(numerator: Int, denominator: Int) -> Fraction {
  Fraction { numerator: nat(numerator), denominator: nat(denominator) }
}

test "a chance is a percentage or a fraction" {
  expect parse_chance("12.5%")?.exact_text() == "1/8"
  expect parse_chance("0.01%")?.exact_text() == "1/10000"
  expect parse_chance("2/6")?.exact_text() == "1/3"
  expect parse_chance("0%")?.exact_text() == "0"
  expect parse_chance("100%")?.exact_text() == "1"
}

test "no decimal place is rounded away" {
  places = each(1..=40)
  expect parse_chance("0.{"0".repeat(places - 1)}1%")?.exact_text() == "1/100{"0".repeat(places)}"
}

test "what isn't a percentage or a fraction from 0 to 1 isn't a chance" {
  expect parse_chance(each("", "%", "1", "0.5", ".5%", "5.%", "1.2.3%", "-5%", "1.-5%")) is none
  expect parse_chance(each("100.01%", "4/3", "1/0", "0/0", "1/", "/2", "1/2/3", "1/2%")) is none
}

test "fractions compare as their cross products do" (
  a: u16,
  b: Denominator,
  c: u16,
  d: Denominator,
) {
  expect ratio(a, b).compare(ratio(c, d)) == (a * d - c * b).sign()
}

test "the exact text of a chance reads back as the same chance" (part: u16, rest: Denominator) {
  chance = ratio(Int(part) + 1, part + 1 + rest)
  expect parse_chance(chance.exact_text())?.compare(chance) == 0
}

test "numbers are rounded to two places, and a half goes up" {
  expect ratio(0, 7).decimal_text() == "0.00"
  expect ratio(1, 8).decimal_text() == "0.13"
  expect ratio(1, 3).decimal_text() == "0.33"
  expect ratio(1999, 200).decimal_text() == "10.00"
  expect ratio(2, 3).percent_text() == "66.67%"
}

test "rounding never makes a risk look impossible or certain" {
  expect ratio(1, 201).decimal_text() == "<0.01"
  expect ratio(1, 1_000_000).percent_text() == "<0.01%"
  expect ratio(999_999, 1_000_000).percent_text() == ">99.99%"
  expect ratio(0, 3).percent_text() == "0.00%"
  expect ratio(3, 3).percent_text() == "100.00%"
}

test "a percentage reads as too little, just right or too much, as it really is" {
  millionths = each(0..=200) + each(0, 999_900, 1_999_900)
  text = ratio(millionths, 1_000_000).percent_text()
  digits = text.trim_chars(ascii_set("<>%")).replace(".", "")
  hundredths = digits.to_int() else panic("it has two places")
  expect (hundredths * 100 - millionths).abs() <= 100

  // A sign moves the figure by less than its last place.
  nudge = if text.starts_with(">") { 1 } else if text.starts_with("<") { -1 } else { 0 }
  shown = hundredths * 100 + nudge
  expect shown.sign() == millionths.sign()
  expect (shown - 1_000_000).sign() == (millionths - 1_000_000).sign()
}
