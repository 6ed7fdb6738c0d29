// Splits a case's drift among the releases that caused it.
//
// Adding up each release's step would blame one whose mistake has since been undone. So each part
// of the distance from the answer goes to the release that last carried the result across it, and a
// step back toward the answer cancels the latest steps away.
import ../share/number { Difference }

// `offsets` says how far each release's result is from the answer, oldest first. This returns each
// one's share of the last offset. The first release's share is what was there from the start.
pub fn shares(offsets: [Difference]) -> List<Difference> {
  require offsets.size > 0
  spec drift = offsets[offsets.size - 1]
  claim result.size == offsets.size
  claim result.sum(share => i128(share)) == max(i128(drift), -i128(drift))
  claim every share in result { share >= 0 }

  // No release is blamed for more than it moved the result away from the answer.
  claim every i in 1..offsets.size {
    result[i] <= max(0, outward(offsets[i], drift) - outward(offsets[i - 1], drift))
  }

  last = offsets[offsets.size - 1]
  var found = List.filled(offsets.size, Difference(0)), unexplained = last.size()
  for i in reverse 1..offsets.size {
    invariant unexplained <= outward(offsets[i - 1], last)
    invariant every j in 1..offsets.size {
      found[j] <= max(0, outward(offsets[j], last) - outward(offsets[j - 1], last))
    }

    there_before = min(unexplained, outward(offsets[i - 1], last))
    found[i] = unexplained - there_before
    unexplained = there_before
  }

  found[0] = unexplained
  found
}

// How far out an offset is on the side that the drift is on. On the other side, that's 0.
fn outward(offset: Difference, drift: Difference) -> Difference {
  claim result == if (offset < 0) == (drift < 0) { max(offset, -offset) } else { 0 }

  max(0, if drift < 0 { -offset } else { offset })
}

// How many of these weights, which come largest first, it takes to make more than half of them all.
pub fn count_for_most(weights: [F64]) -> Int {
  half = weights.sum() / 2.0
  var so_far = 0.0
  for i, weight in weights {
    so_far += weight
    if so_far > half { return i + 1 }
  }

  weights.size
}
