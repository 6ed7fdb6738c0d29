// What the page shows of releases.
import server/backend { User }
import ../share/sheet { Sheet, Tally }
import ./release { Label, Release }
import ./stamp { Byline }
import ./state { State, Viewer }
import ./verdict

// `passed` is none while the release is open.
pub data ReleaseSummary {
  key id: Text,
  label: Label,
  passed: Bool?,
  tally: Tally,
  byline: Byline,
  verdict_count: Int,
}

export query list(user: User, db: State) -> List<ReleaseSummary> {
  summaries(db, state.viewer(user))
}

// Newest first.
pub fn summaries(db: State, viewer: Viewer) -> List<ReleaseSummary> {
  db.all_releases(viewer).map((id, saved) => summary_of(db, viewer, id, saved)).reversed()
}

fn summary_of(db: State, viewer: Viewer, id: Str, saved: Release) -> ReleaseSummary {
  verdicts = db.verdicts_on(viewer, id)
  ReleaseSummary {
    id,
    label: saved.label,
    passed: verdicts.last()?.passed,
    tally: verdicts.last()?.sheet.tally() else db.todays_sheet(viewer, saved.results).tally(),
    byline: saved.started.byline(db),
    verdict_count: verdicts.size,
  }
}

// `passed` is none while the release is open, and `sheet` then has today's answers.
pub data ShownRelease { id: Text, label: Label, started: Byline, sheet: Sheet, passed: Bool? }

export query one(user: User, db: State, id: Text) -> ShownRelease {
  viewer = state.viewer(user)
  saved = db.release(viewer, id)
  verdicts = db.verdicts_on(viewer, id)
  latest: read verdict.Verdict? = verdicts.last()
  ShownRelease {
    id,
    label: saved.label,
    started: saved.started.byline(db),
    sheet: latest?.sheet else db.todays_sheet(viewer, saved.results),
    passed: latest?.passed,
  }
}
