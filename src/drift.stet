// How one case's results have moved from release to release. Drift is always measured from today's
// checked answer, while each point also keeps the answer that its release was judged against.
import big { Integer }
import ../share/number { Difference, Number }
import ../share/sheet { Standard }
import ../share/target { Target }
import ./blame
import ./condition { Condition, condition_by_rule, condition_of }
import ./history { JudgedRelease }

// One judged release that had the case. `step` is from the last earlier release with a result.
pub data Point {
  key release_id: Text,
  release: Text,
  value: Number?,
  step: Difference?,
  target: Target,
}

// One release's part of today's drift. `is_first` says that it had the case's first result, so this
// was there from the start.
pub data Share { key release_id: Text, release: Text, amount: Difference, is_first: Bool }

// `offset` is how far the `latest` result is from today's answer. `shares` has the largest first,
// and the first `main_count` of them make up most of the offset.
pub data Drift {
  condition: Condition,
  points: List<Point>,
  latest: Number? = none,
  offset: Difference = 0,
  shares: List<Share> = [],
  main_count: Int = 0,
}

// Each case's points, oldest first.
pub fn points_by_case(releases: [JudgedRelease]) -> Map<Text, List<Point>> {
  var by_case = Map<Text, List<Point>>()
  for release in releases {
    sheet = release.verdict.sheet
    for Standard { case_id, target, .. } in sheet.standards {
      edit points = by_case.get_or_insert(case_id, [])
      value = sheet.results.get(case_id)
      step = if value is some(now) { latest_value(points).map(was => now.minus(was)) } else { none }
      points.push(Point { release_id: release.id, release: release.name, value, step, target })
    }
  }

  by_case
}

fn latest_value(points: [Point]) -> Number? {
  (try points.last_where(point => point.value is not none)).value
}

pub fn drift_of(take points: List<Point>, target: Target) -> Drift {
  spec values = (old points).filter_map(point => point.value)
  claim result.condition == match (old points).last() {
    none => :untested
    some(newest) if newest.value is none => :missing
    some(_) => condition_by_rule(values, target)
  }

  if points.is_empty() { return Drift { condition: :untested, points } }
  results = points.filter_map(point => point.value)
  latest = results.last() else return Drift { condition: :missing, points }
  is_missing = points[points.size - 1].value is none
  shares = shares_of(points, results.map(value => value.minus(target.answer)))
  Drift {
    condition: if is_missing { :missing } else { condition_of(results, target) },
    points,
    latest,
    offset: latest.minus(target.answer),
    main_count: blame.count_for_most(shares.map(share => Integer.from_i128(i128(share.amount)))),
    shares,
  }
}

// Of two equal shares, the later release's comes first.
fn shares_of(points: [Point], offsets: [Difference]) -> List<Share> {
  (measured, amounts) = (points.filter(point => point.value is not none), blame.shares(offsets))
  var shares = List<Share>()
  for i, Point { release_id, release, .. } in reverse measured {
    if amounts[i] > 0 {
      shares.push(Share { release_id, release, amount: amounts[i], is_first: i == 0 })
    }
  }

  shares.sorted_by(share => -i128(share.amount))
}
