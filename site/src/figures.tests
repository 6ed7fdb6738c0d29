import ../../share/target { target }

test "a percentage is rounded, but never to look like nothing or like a pass" {
  expect [0, 1, 5, 334, -335, 1_000, 1_004, 1_005, 100_000].map(
    part => percent_text(Difference(i128(part)), 1_000)
  ) == ["0%", "<1%", "1%", "33%", "34%", "100%", ">100%", "101%", ">9999%"]
  expect percent_text(0, 0) == "0%" and percent_text(1, 0) == ">100%"
}

test "the unit goes with an amount, and not with a percentage" {
  expect target_text(target("8412", "8"), "t") == "8412 ± 8 t"
  expect target_text(target("8412", "0.1%"), "t") == "8412 t ± 0.1%"
  expect target_text(target("0.7", "0.01"), "") == "0.7 ± 0.01"
}
