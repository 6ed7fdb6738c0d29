test "a part of a drift is rounded, but never to look like none of it or all of it" {
  (amount, expected) = each(
    (1, "<1%"),
    (49, "<1%"),
    (50, "1%"),
    (5_650, "57%"),
    (9_949, "99%"),
    (9_950, ">99%"),
    (9_999, ">99%"),
    (10_000, "100%"),
  )

  expect DriftPart.of_case(Difference(i128(amount)), each(10_000, -10_000)).text() == expected
}
