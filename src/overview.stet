// The first screen's data: every case in use, and the releases behind their drift.
import server/backend { User }
import ./blame
import ./case_reports { CaseSummary }
import ./drift { Share }
import ./release_reports { ReleaseSummary }
import ./state { State }

// A release's part of all the drift, from 0 to 1, and how many cases that's spread over.
pub data Contribution { key release_id: Text, part: F64, case_count: Int }

// `cases` has the most urgent first, and `releases` the newest. `contributions` has the largest
// first, and the first `main_count` of them make up most of the drift.
pub data Overview {
  cases: List<CaseSummary>,
  releases: List<ReleaseSummary>,
  contributions: List<Contribution>,
  main_count: Int,
}

export query get(user: User, db: State) -> Overview {
  viewer = state.viewer(user)
  var cases = case_reports.summaries(db, viewer).filter(case => case.is_in_use)
  cases.sort_with((a, b) => urgency(a) > urgency(b))
  contributions = contributions_to(cases)
  Overview {
    cases: cases.map(case => case.shortened()),
    releases: release_reports.summaries(db, viewer),
    main_count: blame.count_for_most(contributions.map(it => it.part)),
    contributions,
  }
}

fn urgency(case: CaseSummary) -> (Int, F64) {
  (-Int(case.drift.condition), case.target.tolerances_in(case.drift.offset) else F64.max_value())
}

fn contributions_to(cases: [CaseSummary]) -> List<Contribution> {
  var by_release = Map<Text, Contribution>()
  for case in cases {
    for share in case.drift.shares {
      nothing_yet = Contribution { release_id: share.release_id, part: 0.0, case_count: 0 }
      edit found = by_release.get_or_insert(share.release_id, nothing_yet)
      found.part += weight_of(share, case)
      found.case_count += 1
    }
  }

  total = by_release.values().sum(it => it.part)
  var ranked = by_release.values().map(it => Contribution { ..it, part: it.part / total })
  ranked.sort_with((a, b) => (a.part, a.release_id) > (b.part, b.release_id))
  ranked
}

// Tonnes and meters can't be added, so a share counts as a fraction of its case's tolerance. If a
// case has no tolerance, its whole drift counts as one.
fn weight_of(share: Share, case: CaseSummary) -> F64 {
  case.target.tolerances_in(share.amount)
    else share.amount.to_float() / case.drift.offset.size().to_float()
}
