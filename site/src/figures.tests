import ../../share/target { target }

test "a percentage of a tolerance is rounded, but never to look like nothing or like a pass" {
  expect [0, 1, 5, 334, -335, 1_000, 1_004, 1_005, 100_000].map(
    part => tolerance_used_text(Difference(i128(part)), target("0", "1000e-15"))
  ) == ["0%", "<1%", "1%", "33%", "34%", "100%", ">100%", "101%", ">9999%"]
  expect tolerance_used_text(0, target("0", "0")) == "0%"
  expect tolerance_used_text(1, target("0", "0")) == ">100%"
}

test "the unit goes with an amount, and not with a percentage" {
  expect target_text(target("8412", "8"), "t") == "8412 ± 8 t"
  expect target_text(target("8412", "0.1%"), "t") == "8412 t ± 0.1%"
  expect target_text(target("0.7", "0.01"), "") == "0.7 ± 0.01"
}
