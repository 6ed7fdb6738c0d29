// What the page shows of releases.
import server/backend { User }
import ../share/number { Number }
import ../share/sheet { Sheet, Tally }
import ./history { JudgedRelease }
import ./judging
import ./release { Label, Release }
import ./stamp { Byline }
import ./state { State, Viewer }
import ./verdict { Occasion, Verdict }

// `passed` is none while the release is open.
pub data ReleaseSummary {
  key id: Text,
  label: Label,
  passed: Bool?,
  tally: Tally,
  byline: Byline,
  verdict_count: Int,
}

export query list(user: User, db: State) -> List<ReleaseSummary> {
  summaries(db, state.viewer(user))
}

// Newest first.
pub fn summaries(db: State, viewer: Viewer) -> List<ReleaseSummary> {
  db.all_releases(viewer).map((id, saved) => summary_of(db, viewer, id, saved)).reversed()
}

fn summary_of(db: State, viewer: Viewer, id: Str, saved: Release) -> ReleaseSummary {
  verdicts = db.verdicts_on(viewer, id)
  ReleaseSummary {
    id,
    label: saved.label,
    passed: verdicts.last()?.passed,
    tally: verdicts.last()?.sheet.tally() else db.todays_sheet(viewer, saved.results).tally(),
    byline: saved.started.byline(db),
    verdict_count: verdicts.size,
  }
}

pub data PreviousResult { release: Text, value: Number }

pub data ShownVerdict {
  key number: Int,
  passed: Bool,
  sheet: Sheet,
  occasion: Occasion,
  byline: Byline,
}

// `verdicts` has the oldest first, and `passed` is what the last one says. `todays_sheet` sets the
// release's results against today's answers. `previous` is by case id.
pub data ShownRelease {
  id: Text,
  label: Label,
  started: Byline,
  verdicts: List<ShownVerdict>,
  passed: Bool?,
  todays_sheet: Sheet,
  may_be_judged_again: Bool,
  previous: Map<Text, PreviousResult>,
}

export query one(user: User, db: State, id: Text) -> ShownRelease {
  viewer = state.viewer(user)
  saved = db.release(viewer, id)
  var verdicts = List<ShownVerdict>()
  for i, Verdict { passed, sheet, occasion, stamp } in db.verdicts_on(viewer, id) {
    verdicts.push(ShownVerdict { number: i + 1, passed, sheet, occasion, byline: stamp.byline(db) })
  }

  ShownRelease {
    id,
    label: saved.label,
    started: saved.started.byline(db),
    passed: verdicts.last()?.passed,
    todays_sheet: db.todays_sheet(viewer, verdicts.last()?.sheet.results else saved.results),
    may_be_judged_again: verdicts.last() is some(standing)
      and judging.why_not_judged_again(db, viewer, id, standing.sheet) is none,
    previous: results_before(history.judged_releases(db, viewer), id),
    verdicts,
  }
}

// Each case's last result before this release.
fn results_before(releases: [JudgedRelease], id: Str) -> Map<Text, PreviousResult> {
  var previous = Map<Text, PreviousResult>()
  for release in releases {
    if release.id == id { break }
    sheet = release.sheet
    for standard in sheet.standards {
      value = sheet.results.get(standard.case_id) else continue
      previous[standard.case_id] = PreviousResult { release: release.name, value }
    }
  }

  previous
}
