pub fn number(text: Str) -> Number { parse(text) else panic("that isn't a number") }

test "numbers are read as software prints them" {
  expect number("8412.5").units == 8_412_500_000_000_000_000
  expect "{number(each(" 8412.50 ", "+08412.5", "8.4125E+03", "84125e-1"))}" == "8412.5"
  expect "{number(each("-.25", "−0.25", "-2.5e-1"))}" == "-0.25"
  expect "{number(each("0", "-0.0", "0e99", "0."))}" == "0"
  expect "{number("1200")}" == "1200"
}

test "the largest and the smallest numbers keep every digit" {
  text =
    each("999999999999999.999999999999999", "-999999999999999.999999999999999", "0.000000000000001")
  expect "{number(text)}" == text
}

test "what can't be kept exactly is refused" {
  expect parse(each("1e15", "-1e15", "1e-16", "0.1234567890123456", "1e99999999999")) is none
  expect parse("9".repeat(60)) is none
}

test "what isn't plainly a number is refused" {
  expect parse(
    each(
      "",
      " ",
      ".",
      "-",
      "8,412",
      "1 000",
      "1.2.3",
      "--1",
      "-+1",
      "1e",
      "e3",
      "NaN",
      "inf",
      "12 t",
    )
  ) is none
}

test "a number reads back as it's printed" (whole: i32, fraction: Int) {
  original = Number { units: i128(whole) * one + fraction }
  expect parse("{original}") == original
}

test "no text makes the reader panic" (text: Text) { _ = parse(text) }

test "differences are exact" {
  expect number("0.4").minus(number("0.3")).signed() == "+0.1"
  expect number("-2").minus(number("10")).signed() == "−12"
  expect number("5").minus(number("5.0")).signed() == "0"
}
