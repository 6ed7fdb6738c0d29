// Splits a case's drift among the releases that caused it.
//
// Adding up each release's step would blame one whose mistake has since been undone. So each part
// of the distance from the answer goes to the release that last carried the result across it, and a
// step back toward the answer cancels the latest steps away.
import big { Integer }
import ../share/number { Difference }

// `offsets` says how far each release's result is from the answer, oldest first. This returns each
// one's share of the last offset. The first release's share is what was there from the start.
pub fn shares(offsets: [Difference]) -> List<Difference> {
  require offsets.size > 0
  spec drift = offsets[offsets.size - 1]
  claim result.size == offsets.size
  claim result.sum(share => i128(share)) == max(i128(drift), -i128(drift))
  claim every share in result { share >= 0 }

  // No release is blamed for more than it moved the result outward, on the side of the drift.
  claim every i in 1..offsets.size {
    result[i] <= max(0, outward(offsets[i], drift) - outward(offsets[i - 1], drift))
  }

  // Nor is the first release blamed for more than was there in its result.
  claim result[0] <= outward(offsets[0], drift)

  // A step that was undone isn't blamed, even if the result has moved out again since.
  claim every i in 1..offsets.size {
    every later in i..offsets.size {
      if outward(offsets[later], drift) <= outward(offsets[i - 1], drift) { result[i] == 0 }
    }
  }

  // Each release gets just what it added to the part of the drift that has lasted.
  claim every i in 0..offsets.size { i128(result[i]) == share_of(offsets, i) }

  last = offsets[offsets.size - 1]
  var found = List.filled(offsets.size, Difference(0)), unexplained = last.size()
  for i in reverse 1..offsets.size {
    invariant unexplained <= outward(offsets[i - 1], last)
    invariant every j in 1..offsets.size {
      found[j] <= max(0, outward(offsets[j], last) - outward(offsets[j - 1], last))
    }

    invariant i128(unexplained) == lasting(offsets, i - 1)
    invariant every j in i..offsets.size { i128(found[j]) == share_of(offsets, j) }

    there_before = min(unexplained, outward(offsets[i - 1], last))
    found[i] = unexplained - there_before
    unexplained = there_before
  }

  found[0] = unexplained
  found
}

// The rule as NOTES.md gives it, for one release.
pub spec fn share_of(offsets: [Difference], at: Int) -> Int {
  require 0 <= at < offsets.size

  lasting(offsets, at) - if at == 0 { 0 } else { lasting(offsets, at - 1) }
}

// How much of the drift has been there without a break since this release, which is the closest
// that the result has been to the answer from then on.
spec fn lasting(offsets: [Difference], since: Int) -> Int {
  require 0 <= since < offsets.size
  claim every later in since..offsets.size { 0 <= result <= distance(offsets, later) }

  here = distance(offsets, since)
  if since == offsets.size - 1 { here } else { min(here, lasting(offsets, since + 1)) }
}

// How far this release's result is from the answer, or 0 if it isn't on the side of the last one.
spec fn distance(offsets: [Difference], at: Int) -> Int {
  require 0 <= at < offsets.size

  max(0, if offsets[offsets.size - 1] < 0 { -i128(offsets[at]) } else { i128(offsets[at]) })
}

// How far out an offset is on the side that the drift is on. On the other side, that's 0.
fn outward(offset: Difference, drift: Difference) -> Difference {
  claim result == if (offset < 0) == (drift < 0) { max(offset, -offset) } else { 0 }

  max(0, if drift < 0 { -offset } else { offset })
}

// How many of these weights, which come largest first, it takes to make more than half of them all.
// They're whole numbers, since floats can make exactly half look like more.
pub fn count_for_most(weights: [Integer]) -> Int {
  spec total = weights.sum(it => it.value())
  claim 0 <= result <= weights.size
  claim if total > 0 { 2 * weights[..result].sum(it => it.value()) > total }
  claim every fewer in 1..result { 2 * weights[..fewer].sum(it => it.value()) <= total }

  whole = sum_of(weights)
  var so_far = Integer.from_int(0)
  for i, weight in weights {
    invariant so_far.value() == weights[..i].sum(it => it.value())
    invariant every fewer in 1..=i { 2 * weights[..fewer].sum(it => it.value()) <= total }

    so_far = so_far.add(weight)
    if so_far.add(so_far).compare(whole) > 0 { return i + 1 }
  }

  weights.size
}

pub fn sum_of(weights: [Integer]) -> Integer {
  claim result.value() == weights.sum(it => it.value())

  var total = Integer.from_int(0)
  for weight in weights { total = total.add(weight) }
  total
}
