// The first screen's data: every case in use, and the releases behind their drift.
import big { Integer }
import server/backend { User }
import ./blame
import ./case_reports { CaseSummary }
import ./drift { Share }
import ./release_reports { ReleaseSummary }
import ./state { State }

// A release's part of the drift that releases added, from 0 to 1, and how many cases that's spread
// over.
pub data Contribution { key release_id: Text, part: F64, case_count: Int }

// `cases` has the most urgent first, and `releases` the newest. `contributions` has the largest
// first, and the first `main_count` of them make up most of what releases added. `already_there` is
// the part of all the drift that was in first results, or none if none was.
pub data Overview {
  cases: List<CaseSummary>,
  releases: List<ReleaseSummary>,
  contributions: List<Contribution>,
  main_count: Int,
  already_there: F64?,
}

export query get(user: User, db: State) -> Overview {
  viewer = state.viewer(user)
  var cases = case_reports.summaries(db, viewer).filter(case => case.is_in_use)
  cases.sort_with((a, b) => urgency(a) > urgency(b))
  (ranked, already_there) = weighed_drift(cases)
  added = blame.sum_of(ranked.map(it => it.weight))
  Overview {
    cases: cases.map(case => case.trimmed_for_list()),
    releases: release_reports.summaries(db, viewer),
    contributions: ranked.map(it => Contribution {
      release_id: it.release_id,
      part: part_of(it.weight, added),
      case_count: it.case_count,
    }),
    main_count: blame.count_for_most(ranked.map(it => it.weight)),
    already_there: if already_there.is_zero() {
      none
    } else {
      part_of(already_there, already_there.add(added))
    },
  }
}

fn urgency(case: CaseSummary) -> (Int, F64) {
  (-Int(case.drift.condition), case.target.tolerances_in(case.drift.offset) else F64.max_value())
}

// What one release added to the drift of all the cases.
data Weighed { release_id: Text, weight: Integer, case_count: Int }

// Returns what each release added, and what was already there in first results. The heaviest
// release comes first, and of two that are equal, the later. The weights are exact, since floats
// would break such a tie by chance.
fn weighed_drift(cases: [CaseSummary]) -> (List<Weighed>, Integer) {
  // A release is listed exactly when it added to some case's drift, so never for a first result.
  claim every it in result.0 { it.case_count == added_count(cases, it.release_id) > 0 }
  claim every id: Text {
    if added_count(cases, id) > 0 {
      any it in result.0 { it.release_id == id }
    }
  }

  drifting = cases.filter(case => not case.drift.shares.is_empty())
  common_scale = least_common_multiple(drifting.map(scale_of))
  var by_release = Map<Text, Weighed>(), already_there = Integer.from_int(0)
  for done, case in drifting {
    invariant every id, it in by_release { it.release_id == id and it.case_count > 0 }
    invariant every id: Text {
      (by_release.get(id)?.case_count else 0) == added_count(drifting[..done], id)
    }

    unit_weight = divided(common_scale, scale_of(case))
    for at, Share { release_id, amount, is_first, .. } in case.drift.shares {
      invariant every id, it in by_release { it.release_id == id and it.case_count > 0 }
      invariant every id: Text {
        (by_release.get(id)?.case_count else 0)
          == added_count(drifting[..done], id) + added_in(case.drift.shares[..at], id)
      }

      weight = unit_weight.mul(Integer.from_i128(i128(amount)))
      if is_first {
        already_there = already_there.add(weight)
        continue
      }

      nothing_yet = Weighed { release_id, weight: Integer.from_int(0), case_count: 0 }
      edit found = by_release.get_or_insert(release_id, nothing_yet)
      found.weight = found.weight.add(weight)
      found.case_count += 1
    }
  }

  var ranked = by_release.values()
  ranked.sort_with((a, b) => (a.weight.compare(b.weight), a.release_id) > (0, b.release_id))
  (ranked, already_there)
}

spec fn added_count(cases: [CaseSummary], release_id: Text) -> Int {
  cases.sum(case => added_in(case.drift.shares, release_id))
}

spec fn added_in(shares: [Share], release_id: Text) -> Int {
  shares.count(it => it.release_id == release_id and not it.is_first)
}

// Tonnes and meters can't be added, so a share counts as a fraction of its case's tolerance. If a
// case has no tolerance, its whole drift counts as one.
fn scale_of(case: CaseSummary) -> Integer {
  allowance = case.target.allowance()
  Integer.from_i128(i128(if allowance > 0 { allowance } else { case.drift.offset.size() }))
}

fn least_common_multiple(numbers: [Integer]) -> Integer {
  var multiple = Integer.from_int(1)
  for number in numbers {
    multiple = multiple.mul(divided(number, multiple.magnitude.gcd(number.magnitude).to_integer()))
  }

  multiple
}

fn divided(number: Integer, factor: Integer) -> Integer {
  number.div_rem_floor(factor)?.quotient else panic("a case that has drifted has a scale")
}

fn part_of(weight: Integer, total: Integer) -> F64 {
  weight.divide_to_float(total) else panic("every share is more than nothing")
}
