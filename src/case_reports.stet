// What the page shows of reference cases.
import server/backend { User }
import ../share/target { Target }
import ./drift { Drift, drift_of, points_by_case }
import ./history
import ./reference_case { Answer, Case, Details, PastRetirement, Retirement }
import ./stamp { Byline }
import ./state { State, Viewer }

// `target` is today's answer.
pub data CaseSummary {
  key id: Text,
  details: Details,
  target: Target,
  is_in_use: Bool,
  drift: Drift,
}

// Answers are numbered from 1.
pub data ShownAnswer { key number: Int, target: Target, basis: Text, byline: Byline }
pub data ShownRetirement { reason: Text, byline: Byline }
pub type RetirementEntry = retired(ShownRetirement) | brought_back(Byline)

// `answers` and `retirements` have the newest first. `retirement` is the one that stands, if the
// case is retired. `release_notes` is by release id.
pub data ShownCase {
  summary: CaseSummary,
  answers: List<ShownAnswer>,
  retirement: ShownRetirement?,
  retirements: List<RetirementEntry>,
  release_notes: Map<Text, Text>,
}

export query list(user: User, db: State) -> List<CaseSummary> {
  summaries(db, state.viewer(user)).map(summary => summary.trimmed_for_list())
}

// The areas that cases are in, each once.
export query areas(user: User, db: State) -> List<Text> {
  var found = List<Text>()
  for _, saved in db.all_cases(state.viewer(user)) {
    area = saved.details.area
    if not area.is_blank() and not found.has(area) { found.push(area) }
  }

  found.sorted()
}

export query one(user: User, db: State, id: Text) -> ShownCase {
  viewer = state.viewer(user)
  saved = db.case(viewer, id)
  var answers = List<ShownAnswer>()
  for i, Answer { target, basis, stamp } in reverse saved.answers {
    answers.push(ShownAnswer { number: i + 1, target, basis, byline: stamp.byline(db) })
  }

  var retirements = List<RetirementEntry>()
  if saved.retirement is some(standing) {
    retirements.push(:retired(shown_retirement(db, standing)))
  }

  for PastRetirement { retirement, returned } in reverse saved.past_retirements {
    retirements.push(:brought_back(returned.byline(db)))
    retirements.push(:retired(shown_retirement(db, retirement)))
  }

  releases = history.judged_releases(db, viewer)
  ShownCase {
    summary: summary_of(id, saved, points_by_case(releases)),
    answers,
    retirement: saved.retirement.map(it => shown_retirement(db, it)),
    retirements,
    release_notes: Map.of(releases, release => (release.id, release.notes)),
  }
}

fn shown_retirement(db: State, retirement: Retirement) -> ShownRetirement {
  ShownRetirement { reason: retirement.reason, byline: retirement.stamp.byline(db) }
}

// Every case, oldest first.
pub fn summaries(db: State, viewer: Viewer) -> List<CaseSummary> {
  points = points_by_case(history.judged_releases(db, viewer))
  db.all_cases(viewer).map((id, saved) => summary_of(id, saved, points))
}

fn summary_of(id: Str, saved: Case, points: Map<Text, List<drift.Point>>) -> CaseSummary {
  CaseSummary {
    id,
    details: saved.details,
    target: saved.target(),
    is_in_use: saved.is_in_use(),
    drift: drift_of(points.get(id) else [], saved.target()),
  }
}

const listed_points = 12

// A list has room for a case's newest points and its main shares. Its figures still cover them all.
pub fn CaseSummary.trimmed_for_list(self) -> CaseSummary {
  var trimmed = copy self
  trimmed.drift.points.remove_range(0, max(0, @drift.points.size - listed_points))
  trimmed.drift.shares.truncate(@drift.main_count)
  trimmed
}
