// How one case's results have moved from release to release. Drift is always measured from today's
// checked answer, while each point also keeps the answer that its release was judged against.
import big { Integer }
import ../share/number { Difference, Number }
import ../share/sheet { Standard }
import ../share/target { Target }
import ./blame
import ./condition { Condition, condition_by_rule, condition_of }
import ./history { JudgedRelease }

// One judged release that had the case. `step` is from the last earlier release with a result.
pub data Point {
  key release_id: Text,
  release: Text,
  value: Number?,
  step: Difference?,
  target: Target,
}

// One release's part of today's drift. `is_first` says that it had the case's first result, so this
// was there from the start.
pub data Share { key release_id: Text, release: Text, amount: Difference, is_first: Bool }

// `offset` is how far the `latest` result is from today's answer. `shares` has the largest first,
// and the first `main_count` of them make up most of the offset.
pub data Drift {
  condition: Condition,
  points: List<Point>,
  latest: Number? = none,
  offset: Difference = 0,
  shares: List<Share> = [],
  main_count: Int = 0,
}

// Each case's points, oldest first.
pub fn points_by_case(releases: [JudgedRelease]) -> Map<Text, List<Point>> {
  claim every id: Text { readings_in(result, id) == readings_of(releases, id) }
  claim every _, points in result { has_right_steps(points) }

  var by_case = Map<Text, List<Point>>()
  for release in releases { add_points(edit by_case, release) }

  by_case
}

fn add_points(edit by_case: Map<Text, List<Point>>, release: JudgedRelease) {
  proved require every _, points in by_case { has_right_steps(points) }
  claim every _, points in by_case { has_right_steps(points) }
  spec standards = release.sheet.standards
  claim every id: Text {
    readings_in(by_case, id) == readings_in(old by_case, id) + readings_on(release, standards, id)
  }

  sheet = release.sheet
  for done, Standard { case_id, target, .. } in sheet.standards {
    invariant every _, earlier in by_case { has_right_steps(earlier) }
    invariant every id: Text {
      readings_in(by_case, id)
        == readings_in(old by_case, id) + readings_on(release, standards[..done], id)
    }

    edit points = by_case.get_or_insert(case_id, [])
    value = sheet.results.get(case_id)
    step = if value is some(now) { latest_value(points).map(was => now.minus(was)) } else { none }
    points.push(Point { release_id: release.id, release: release.name, value, step, target })
  }
}

fn latest_value(points: [Point]) -> Number? {
  claim result == points.filter_map(point => point.value).last()

  (try points.last_where(point => point.value is not none)).value
}

pub fn drift_of(take points: List<Point>, target: Target) -> Drift {
  spec measured = measurements(old points)
  spec offsets = measured.map(it => it.value.minus(target.answer))
  claim result.condition == match (old points).last() {
    none => :untested
    some(newest) if newest.value is none => :missing
    some(_) => condition_by_rule(measured.map(it => it.value), target)
  }

  claim result.points == old points
  claim result.latest == measured.last()?.value
  claim result.offset == (offsets.last() else 0)
  claim if measured.is_empty() {
    result.shares.is_empty()
  } else {
    are_shares_of(result.shares, measured, offsets)
  }

  claim result.shares.sum(share => i128(share.amount))
    == max(i128(result.offset), -i128(result.offset))
  claim is_most(result.shares, result.main_count)

  if points.is_empty() { return Drift { condition: :untested, points } }
  results = measurements(points)
  latest = results.last()?.value else return Drift { condition: :missing, points }
  is_missing = points[points.size - 1].value is none
  shares = shares_of(results, results.map(it => it.value.minus(target.answer)))
  Drift {
    condition: if is_missing {
      :missing
    } else {
      condition_of(results.map(it => it.value), target)
    },
    points,
    latest,
    offset: latest.minus(target.answer),
    main_count: count_main(shares),
    shares,
  }
}

// A point that has a result.
data Measurement { release_id: Text, release: Text, value: Number }

fn measurements(points: [Point]) -> List<Measurement> {
  // `drift_of` and its claims both use this, so only these would notice a result going astray.
  claim result.map(it => it.value) == points.filter_map(point => point.value)
  claim result.map(it => (it.release_id, it.release))
    == points.filter(point => point.value is not none).map(it => (it.release_id, it.release))

  points.filter_map(point => Measurement {
    release_id: point.release_id,
    release: point.release,
    value: try point.value,
  })
}

// Of two equal shares, the later release's comes first.
fn shares_of(measured: [Measurement], offsets: [Difference]) -> List<Share> {
  require measured.size == offsets.size and offsets.size > 0
  spec drift = i128(offsets[offsets.size - 1])
  claim are_shares_of(result, measured, offsets)
  claim result.sum(share => i128(share.amount)) == max(drift, -drift)

  amounts = blame.shares(offsets)
  var shares = List<Share>()
  for i, Measurement { release_id, release, .. } in reverse measured {
    invariant shares.sum(share => i128(share.amount)) == amounts[i..].sum(amount => i128(amount))
    invariant every j in i..measured.size {
      amounts[j] == 0 or any share in shares { is_share_at(share, measured, offsets, j) }
    }

    if amounts[i] > 0 {
      shares.push(Share { release_id, release, amount: amounts[i], is_first: i == 0 })
    }
  }

  shares.sorted_by(share => -i128(share.amount))
}

fn count_main(shares: [Share]) -> Int {
  proved require every share in shares { share.amount > 0 }
  claim is_most(shares, result)

  blame.count_for_most(shares.map(share => Integer.from_i128(i128(share.amount))))
}

// ## The rules as NOTES.md gives them

// A release's id and name, its result for a case, and the answer that it was judged against.
type Reading = (Text, Text, Number?, Target)

spec fn readings_in(by_case: Map<Text, List<Point>>, case_id: Text) -> [Reading] {
  (by_case.get(case_id) else []).map(it => (it.release_id, it.release, it.value, it.target))
}

// One for each release that was judged on the case, in their order.
spec fn readings_of(releases: [JudgedRelease], case_id: Text) -> [Reading] {
  releases.flat_map(release => readings_on(release, release.sheet.standards, case_id))
}

spec fn readings_on(release: JudgedRelease, standards: [Standard], case_id: Text) -> [Reading] {
  value = release.sheet.results.get(case_id)
  standards
    .filter(it => it.case_id == case_id)
    .map(it => (release.id, release.name, value, it.target))
}

// Each step is from the last earlier release that has a result.
spec fn has_right_steps(points: [Point]) -> Bool {
  every i in 0..points.size {
    match (points[..i].filter_map(point => point.value).last(), points[i].value) {
      (some(was), some(now)) => points[i].step is some(step) and i128(step) == now.units - was.units
      else => points[i].step is none
    }
  }
}

// Whether these are the shares of just the releases that have one, with the largest first.
spec fn are_shares_of(shares: [Share], measured: [Measurement], offsets: [Difference]) -> Bool {
  require measured.size == offsets.size

  is_each_right = every share in shares {
    share.amount > 0 and any i in 0..measured.size { is_share_at(share, measured, offsets, i) }
  }

  is_none_left_out = every i in 0..measured.size {
    blame.share_of(offsets, i) == 0
      or any share in shares { is_share_at(share, measured, offsets, i) }
  }

  is_each_right
    and is_none_left_out
    and every k in 1..shares.size { shares[k - 1].amount >= shares[k].amount }
}

spec fn is_share_at(share: Share, measured: [Measurement], offsets: [Difference], at: Int) -> Bool {
  require 0 <= at < measured.size and measured.size == offsets.size

  (share.release_id, share.release) == (measured[at].release_id, measured[at].release)
    and i128(share.amount) == blame.share_of(offsets, at)
    and share.is_first == (at == 0)
}

// Whether the first `count` shares make more than half of them all, and no fewer do.
spec fn is_most(shares: [Share], count: Int) -> Bool {
  total = shares.sum(share => i128(share.amount))
  if shares.is_empty() { return count == 0 }
  1 <= count <= shares.size
    and 2 * shares[..count].sum(share => i128(share.amount)) > total
    and 2 * shares[..count - 1].sum(share => i128(share.amount)) <= total
}
