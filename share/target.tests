import ./number { number }

pub fn target(answer: Str, tolerance: Str) -> Target {
  Target {
    answer: number(answer),
    tolerance: Tolerance.read(tolerance) else panic("that isn't a tolerance"),
  }
}

test "a result on the limit passes, and one a hair beyond it fails" {
  metacentric_height = target("0.3", "0.1")
  expect metacentric_height.accepts(number(each("0.2", "0.3", "0.4")))
  expect not metacentric_height.accepts(number(each("0.199999999999999", "0.400000000000001")))
}

test "a percentage is of the answer's size, even if that's negative" {
  expect target("8000", "0.25%").range_text() == "7980 to 8020"
  expect target("-2.5", "2%").range_text() == "-2.55 to -2.45"
  expect target("0", "5%").range_text() == "0 to 0"
  expect target("-999999999999999", "100%").accepts(number("0"))
}

test "a tolerance reads back as it's printed" {
  text = each("2.5", "0", "0.1%", "100%", "0.000001%")
  expect "{target("1", text).tolerance}" == text
  expect "{target("1", "± 0.5 %").tolerance}" == "0.5%"
}

// A verdict's tolerances are saved as text, so one that didn't would change after a restart.
test "every tolerance reads back as itself" (tolerance: Tolerance) {
  expect Tolerance.read("{tolerance}") == tolerance
}

test "a tolerance can't be negative, over 100% or rounded" {
  expect Tolerance.read(each("-1", "-1%", "100.1%", "0.0000001%", "%", "", "1%%")) is none
}

test "a difference is measured in tolerances, unless there's no tolerance" {
  three_under = number("97").minus(number("100"))
  expect target("100", "4").tolerances_in(three_under) == 0.75
  expect target("100", "0").tolerances_in(three_under) is none
  expect target("100", "0").tolerances_in(0) == 0.0
}
