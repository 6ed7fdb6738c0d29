// The first screen's data: every case in use, and the releases behind their drift.
import big { Integer }
import server/backend { User }
import ./blame
import ./case_reports { CaseSummary }
import ./drift { Share }
import ./release_reports { ReleaseSummary }
import ./state { State }

// A release's part of all the drift, from 0 to 1, and how many cases that's spread over.
pub data Contribution { key release_id: Text, part: F64, case_count: Int }

// `cases` has the most urgent first, and `releases` the newest. `contributions` has the largest
// first, and the first `main_count` of them make up most of the drift.
pub data Overview {
  cases: List<CaseSummary>,
  releases: List<ReleaseSummary>,
  contributions: List<Contribution>,
  main_count: Int,
}

export query get(user: User, db: State) -> Overview {
  viewer = state.viewer(user)
  var cases = case_reports.summaries(db, viewer).filter(case => case.is_in_use)
  cases.sort_with((a, b) => urgency(a) > urgency(b))
  ranked = weighed_releases(cases)
  Overview {
    cases: cases.map(case => case.shortened()),
    releases: release_reports.summaries(db, viewer),
    contributions: contributions_of(ranked),
    main_count: blame.count_for_most(ranked.map(it => it.weight)),
  }
}

fn urgency(case: CaseSummary) -> (Int, F64) {
  (-Int(case.drift.condition), case.target.tolerances_in(case.drift.offset) else F64.max_value())
}

// One release's shares of every case, added up.
data Weighed { release_id: Text, weight: Integer, case_count: Int }

// Heaviest first, and of two that are equal, the later release. The weights are exact, since floats
// would break such a tie by chance.
fn weighed_releases(cases: [CaseSummary]) -> List<Weighed> {
  // A release is listed exactly when it added to some case's drift, so never for a first result.
  claim every it in result { it.case_count == added_count(cases, it.release_id) > 0 }
  claim every id: Text {
    if added_count(cases, id) > 0 { any it in result { it.release_id == id } }
  }

  drifting = cases.filter(case => not case.drift.shares.is_empty())
  common_scale = least_common_multiple(drifting.map(scale_of))
  var by_release = Map<Text, Weighed>()
  for case in drifting {
    unit_weight = divided(common_scale, scale_of(case))
    for Share { release_id, amount, .. } in case.drift.shares {
      nothing_yet = Weighed { release_id, weight: Integer.from_int(0), case_count: 0 }
      edit found = by_release.get_or_insert(release_id, nothing_yet)
      found.weight = found.weight.add(unit_weight.mul(Integer.from_i128(i128(amount))))
      found.case_count += 1
    }
  }

  var ranked = by_release.values()
  ranked.sort_with((a, b) => (a.weight.compare(b.weight), a.release_id) > (0, b.release_id))
  ranked
}

spec fn added_count(cases: [CaseSummary], release_id: Text) -> Int {
  cases.sum(case => case.drift.shares.count(it => it.release_id == release_id and not it.is_first))
}

// Tonnes and meters can't be added, so a share counts as a fraction of its case's tolerance. If a
// case has no tolerance, its whole drift counts as one.
fn scale_of(case: CaseSummary) -> Integer {
  allowance = case.target.allowance()
  Integer.from_i128(i128(if allowance > 0 { allowance } else { case.drift.offset.size() }))
}

fn least_common_multiple(numbers: [Integer]) -> Integer {
  var multiple = Integer.from_int(1)
  for number in numbers {
    multiple = multiple.mul(divided(number, multiple.magnitude.gcd(number.magnitude).to_integer()))
  }

  multiple
}

fn divided(number: Integer, factor: Integer) -> Integer {
  number.div_rem_floor(factor)?.quotient else panic("a case that has drifted has a scale")
}

fn contributions_of(ranked: [Weighed]) -> List<Contribution> {
  total = blame.sum_of(ranked.map(it => it.weight))
  ranked.map(it => Contribution {
    release_id: it.release_id,
    part: it.weight.divide_to_float(total) else panic("every share is more than nothing"),
    case_count: it.case_count,
  })
}
