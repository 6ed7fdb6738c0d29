fn shares_of(offsets: [Int]) -> List<Int> {
  shares(offsets.map(offset => Difference(i128(offset)))).map(share => Int(i128(share)))
}

test "in a steady creep, each release's share is its own step" {
  expect shares_of([1, 3, 3, 10]) == [1, 2, 0, 7]
  expect shares_of([-1, -3, -3, -10]) == [1, 2, 0, 7]
}

test "a release whose mistake has been undone isn't blamed" {
  expect shares_of([0, 2, 90, 2, 5]) == [0, 2, 0, 0, 3]
  expect shares_of([0, 4, 8, 6]) == [0, 4, 2, 0]
  expect shares_of([5, 9, 0]) == [0, 0, 0]
}

test "what happened on the other side of the answer doesn't count" {
  expect shares_of([-20, -5, 3, 4]) == [0, 0, 3, 1]
}

test "a first result has all of its own drift" { expect shares_of([-7]) == [7] }

// The slow way: hand out the distance one unit at a time.
test "each unit goes to the release that last carried the result across it" (
  earlier: List<i8>,
  last: i8,
) {
  side = if last < 0 { -1 } else { 1 }
  offsets = earlier.map(offset => Int(offset)) + [Int(last)]
  var expected = List.filled(offsets.size, 0)
  for unit in 1..=Int(last) * side {
    last_short_of_it = offsets.find_last_where(offset => offset * side < unit)
    expected[if last_short_of_it is some(at) { at + 1 } else { 0 }] += 1
  }

  expect shares_of(offsets) == expected
}

fn count_for_most_of(weights: [Int]) -> Int { count_for_most(weights.map(Integer.from_int)) }

test "most means more than half" {
  expect count_for_most_of([6, 3, 1]) == 1
  expect count_for_most_of([5, 3, 2]) == 2
  expect count_for_most_of([]) == 0
}
