import ../share/target { target }

fn short(text: Str, aim: Target) -> Text {
  :number(precise) = printed.read(text) else return "refused"
  saved = shortened(precise, aim) else return "refused"
  "{saved}{if aim.accepts(saved) { "" } else { " outside" }}"
}

test "a result keeps the fewest decimals whose step is at most a thousandth of its tolerance" {
  (tolerance, expected) = each(
    ("999999999999999", "1"),
    ("1000", "1"),
    ("999.999999999999999", "1.1"),
    ("10", "1.11"),
    ("9.99", "1.111"),
    ("0.01", "1.11111"),
    ("1%", "1.11111"),
    ("0.89%", "1.111111"),
    ("1e-11", "1.11111111111111"),
    ("9.999e-12", "1.111111111111111"),
    ("1e-12", "1.111111111111111"),
  )

  expect short("1.1111111111111111111", target("1.111111111111111", tolerance)) == expected
}

test "a result is rounded once, from the number as written, with halves away from zero" {
  (text, expected) = each(
    ("8002.125", "8002.13"),
    ("8002.12499999999999999", "8002.12"),
    ("8002.12500000000000001", "8002.13"),
    ("8.0021249D+03", "8002.12"),
    ("8002.1000", "8002.1"),
    ("8002.09999999999999999", "8002.1"),
    ("8025.678", "8025.68 outside"),
  )

  expect short(text, target("8000", "10")) == expected
  expect short("-{text}", target("-8000", "10")) == "-{expected}"
  expect short("-0.413415", target("-0.42", "0.02")) == "-0.41342"
}

test "a result near zero is rounded alike on each side of it" {
  expect ["0.005", "-0.005", "-0.004", "-1e-300"].map(text => short(text, target("0", "10")))
    == ["0.01", "-0.01", "0", "0"]
}

test "shortening takes no result into its tolerance" {
  (text, expected) = each(
    ("8010.004", "8010.01 outside"),
    ("8010.00000000000000001", "8010.01 outside"),
    ("7989.996", "7989.99 outside"),
    ("8010.000", "8010"),
    ("8009.996", "8010"),
  )

  expect short(text, target("8000", "10")) == expected
  expect short("-{text}", target("-8000", "10")) == "-{expected}"
}

test "shortening takes no result out of its tolerance, though a limit has more decimals" {
  moment = target("412500", "0.5%")
  expect moment.range_text() == "410437.5 to 414562.5"
  expect ["414562.5", "414562.51", "410437.5", "410437.49"].map(text => short(text, moment))
    == ["414562", "414563 outside", "410438", "410437 outside"]
}

test "a result that would need more than 15 decimals is loaded as if it weren't shortened" {
  expect short("12.3456789012345678", target("12", each("0", "9.99e-13")))
    == "12.345678901234568 outside"
  expect short("-1e-300", target("0", each("0", "5%"))) == "-0.000000000000001 outside"
}

test "a result that's shortened to 1e15 is too large" {
  sign = each("", "-")
  expect short("{sign}999999999999999.996", target("8000", "10")) == "refused"
  expect short("{sign}999999999999999.994", target("8000", "10"))
    == "{sign}999999999999999.99 outside"
}

type Decimals = Int where 0 <= it <= 15
type Steps = Int where 1_000 <= it <= 9_999
type Quarters = Int where -6 <= it <= 6
type Nudge = Int where -1 <= it <= 1

// The slow way: count in thousandths of a unit, and try each short number near the one that's
// written. That's near the answer or a limit, and often on a half or a hair from it.
test "shortening matches a plain model" (
  decimals: Decimals,
  steps: Steps,
  answer_quarters: i8,
  limit: Nudge,
  quarters: Quarters,
  hair: Nudge,
) {
  step = i128(10.pow(15 - decimals))
  (answer, allowance) = (step * answer_quarters / 4, step * steps)
  (center, reach, fine_step) = (answer * 1_000, allowance * 1_000, step * 1_000)
  exact = center + reach * limit + fine_step * quarters / 4 + hair

  var choices = List<i128>()
  for count in -1..=1 {
    choice = (exact / fine_step + count) * fine_step
    if ((choice - center).abs() <= reach) == ((exact - center).abs() <= reach) {
      choices.push(choice)
    }
  }

  choices.sort_by(choice => ((choice - exact).abs(), -choice.abs()))
  :number(precise) = printed.read("{exact}D-18") else panic("that's a number")
  saved = shortened(precise, target("{answer}e-15", "{allowance}e-15")) else panic("it's small")
  expect saved.units * 1_000 == choices[0]
  expect (saved.units * 1_000 - exact).abs() * 1_000 <= reach
}
