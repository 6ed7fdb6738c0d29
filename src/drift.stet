// How one case's results have moved from release to release. Drift is always measured from today's
// checked answer, while each point also keeps the answer that its release was judged against.
import ../share/number { Difference, Number }
import ../share/sheet { Standard }
import ../share/target { Target }
import ./blame
import ./history { JudgedRelease }

// One judged release that had the case. `step` is from the last earlier release with a result.
pub data Point {
  key release_id: Text,
  release: Text,
  value: Number?,
  step: Difference?,
  target: Target,
}

// One release's part of today's drift. `is_first` says that it had the case's first result, so this
// was there from the start.
pub data Share { key release_id: Text, release: Text, amount: Difference, is_first: Bool }

// The most urgent come first.
pub type Condition = outside | missing | near_limit | creeping | steady | untested

// `offset` is how far the `latest` result is from today's answer. `shares` has the largest first,
// and the first `main_count` of them make up most of the offset.
pub data Drift {
  condition: Condition,
  points: List<Point>,
  latest: Number? = none,
  offset: Difference = 0,
  shares: List<Share> = [],
  main_count: Int = 0,
}

// Each case's points, oldest first.
pub fn points_by_case(releases: [JudgedRelease]) -> Map<Text, List<Point>> {
  var by_case = Map<Text, List<Point>>()
  for release in releases {
    sheet = release.verdict.sheet
    for Standard { case_id, target, .. } in sheet.standards {
      edit points = by_case.get_or_insert(case_id, [])
      value = sheet.results.get(case_id)
      step = if value is some(now) { latest_value(points).map(was => now.minus(was)) } else { none }
      points.push(Point { release_id: release.id, release: release.name, value, step, target })
    }
  }

  by_case
}

fn latest_value(points: [Point]) -> Number? {
  (try points.last_where(point => point.value is not none)).value
}

pub fn drift_of(take points: List<Point>, target: Target) -> Drift {
  if points.is_empty() { return Drift { condition: :untested, points } }
  latest = latest_value(points) else return Drift { condition: :missing, points }
  offsets = points.filter_map(point => point.value?.minus(target.answer))
  is_missing = points[points.size - 1].value is none
  shares = shares_of(points, offsets)
  Drift {
    condition: if is_missing { :missing } else { condition_of(latest, offsets, target) },
    points,
    latest,
    offset: latest.minus(target.answer),
    main_count: blame.count_for_most(shares.map(share => share.amount.to_float())),
    shares,
  }
}

// Of two equal shares, the later release's comes first.
fn shares_of(points: [Point], offsets: [Difference]) -> List<Share> {
  (measured, amounts) = (points.filter(point => point.value is not none), blame.shares(offsets))
  var shares = List<Share>()
  for i, Point { release_id, release, .. } in reverse measured {
    if amounts[i] > 0 {
      shares.push(Share { release_id, release, amount: amounts[i], is_first: i == 0 })
    }
  }

  shares.sorted_by(share => -i128(share.amount))
}

fn condition_of(latest: Number, offsets: [Difference], target: Target) -> Condition {
  // A result that would fail today is never shown as anything milder.
  claim (result == :outside) == not target.accepts(latest)

  if not target.accepts(latest) { return :outside }
  (distance, allowance) = (latest.minus(target.answer).size(), target.allowance())
  if distance > 0 and distance * 5 >= allowance * 4 { return :near_limit }
  if distance * 4 >= allowance and is_moving_away(offsets) { :creeping } else { :steady }
}

// Whether the last three changes all went the same way, away from the answer. A release that left
// the result alone doesn't break the run.
fn is_moving_away(offsets: [Difference]) -> Bool {
  is_above = (offsets.last() else 0) > 0
  var steps = List<Difference>()
  for i in 1..offsets.size {
    if offsets[i] != offsets[i - 1] { steps.push(offsets[i] - offsets[i - 1]) }
  }

  steps.size >= 3 and steps[steps.size - 3..].all(step => (step > 0) == is_above)
}
