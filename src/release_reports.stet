// What the page shows of releases.
import server/backend { User }
import ../share/number { Number }
import ../share/sheet { Sheet, Tally }
import ./history { JudgedRelease }
import ./release { Label, Release }
import ./stamp { Byline }
import ./state { State, Viewer }

// `passed` is none while the release is open.
pub data ReleaseSummary {
  key id: Text,
  label: Label,
  passed: Bool?,
  tally: Tally,
  byline: Byline,
  verdict_count: Int,
}

export query list(user: User, db: State) -> List<ReleaseSummary> {
  summaries(db, state.viewer(user))
}

// Newest first.
pub fn summaries(db: State, viewer: Viewer) -> List<ReleaseSummary> {
  db.all_releases(viewer).map((id, saved) => summary_of(db, viewer, id, saved)).reversed()
}

fn summary_of(db: State, viewer: Viewer, id: Str, saved: Release) -> ReleaseSummary {
  verdicts = db.verdicts_on(viewer, id)
  ReleaseSummary {
    id,
    label: saved.label,
    passed: verdicts.last()?.passed,
    tally: verdicts.last()?.sheet.tally() else db.todays_sheet(viewer, saved.results).tally(),
    byline: saved.started.byline(db),
    verdict_count: verdicts.size,
  }
}

pub data PreviousResult { release: Text, value: Number }

// `passed` is none while the release is open, and `sheet` then has today's answers. `previous` is
// by case id.
pub data ShownRelease {
  id: Text,
  label: Label,
  started: Byline,
  sheet: Sheet,
  passed: Bool?,
  previous: Map<Text, PreviousResult>,
}

export query one(user: User, db: State, id: Text) -> ShownRelease {
  viewer = state.viewer(user)
  saved = db.release(viewer, id)
  verdicts = db.verdicts_on(viewer, id)
  ShownRelease {
    id,
    label: saved.label,
    started: saved.started.byline(db),
    sheet: verdicts.last()?.sheet else db.todays_sheet(viewer, saved.results),
    passed: verdicts.last()?.passed,
    previous: results_before(history.judged_releases(db, viewer), id),
  }
}

// Each case's last result before this release.
fn results_before(releases: [JudgedRelease], id: Str) -> Map<Text, PreviousResult> {
  var previous = Map<Text, PreviousResult>()
  for release in releases {
    if release.id == id { break }
    sheet = release.verdict.sheet
    for standard in sheet.standards {
      value = sheet.results.get(standard.case_id) else continue
      previous[standard.case_id] = PreviousResult { release: release.name, value }
    }
  }

  previous
}
