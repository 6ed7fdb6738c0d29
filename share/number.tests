pub fn number(text: Str) -> Number { parse(text) else panic("that isn't a number") }

test "numbers are read as software prints them" {
  expect number("8412.5").units == 8_412_500_000_000_000_000
  expect "{number(each(" 8412.50 ", "+08412.5", "8.4125E+03", "84125e-1"))}" == "8412.5"
  expect "{number(each("-.25", "−0.25", "-2.5e-1"))}" == "-0.25"
  expect "{number(each("0", "-0.0", "0e99", "0."))}" == "0"
  expect "{number("1200")}" == "1200"
}

test "the largest and the smallest numbers keep every digit" {
  text =
    each("999999999999999.999999999999999", "-999999999999999.999999999999999", "0.000000000000001")
  expect "{number(text)}" == text
}

test "what can't be kept exactly is refused" {
  expect parse(each("1e15", "-1e15", "1e-16", "0.1234567890123456", "1e99999999999")) is none
  expect parse("9".repeat(60)) is none
}

test "what isn't plainly a number is refused" {
  expect parse(
    each(
      "",
      " ",
      ".",
      "-",
      "8,412",
      "1 000",
      "1.2.3",
      "--1",
      "-+1",
      "1e",
      "e3",
      "NaN",
      "inf",
      "12 t",
    )
  ) is none
}

test "a number reads back as it's printed" (whole: i32, fraction: Int) {
  original = Number { units: i128(whole) * one + fraction }
  expect parse("{original}") == original
}

// Numbers are saved and sent as text, so this has to hold right up to the limits.
test "a number of any size reads back as it's printed" (units: Units) {
  expect parse("{Number { units }}") == Number { units }
}

type Digit = Int where 0 <= it <= 9
type Digits = List<Digit> where it.size <= 18
type Exponent = Int where -35 <= it <= 35

// The place before the point is 0.
fn units_in_place(place: Int) -> i128 {
  if place == -15 { 1 } else { 10 * units_in_place(place - 1) }
}

// The slow way: add up what each digit is worth in its place.
test "a number is read exactly as it was typed, or else refused" (
  is_negative: Bool,
  whole: Digits,
  fraction: Digits,
  exponent: Exponent,
) {
  var units: i128 = 0, fits = whole.size + fraction.size > 0
  for i, digit in whole + fraction {
    place = whole.size - 1 - i + exponent
    if digit == 0 { continue }
    if -15 <= place < 15 { units += i128(digit) * units_in_place(place) } else { fits = false }
  }

  (before, after) = (whole.map(it => "{it}").join(""), fraction.map(it => "{it}").join(""))
  (sign, expected) = if is_negative { ("-", -units) } else { ("", units) }
  expect parse("{sign}{before}.{after}e{exponent}")?.units
    == if fits { some(expected) } else { none }
}

test "no text makes the reader panic" (text: Text) { _ = parse(text) }

test "differences are exact" {
  expect number("0.4").minus(number("0.3")).signed() == "+0.1"
  expect number("-2").minus(number("10")).signed() == "-12"
  expect number("5").minus(number("5.0")).signed() == "0"
}

test "a negative difference is written just as a negative number is" (units: Units) {
  if units < 0 { expect Difference(units).signed() == "{Number { units }}" }
}
