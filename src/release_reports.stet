// What the page shows of releases.
import server/backend { User }
import ./release { Label }
import ./stamp { Byline }
import ./state { State }
import ./verdict { Sheet }

// `passed` is none while the release is open, and `sheet` then has today's answers.
pub data ShownRelease { id: Text, label: Label, started: Byline, sheet: Sheet, passed: Bool? }

export query one(user: User, db: State, id: Text) -> ShownRelease {
  viewer = state.viewer(user)
  saved = db.release(viewer, id)
  verdicts = db.verdicts_on(viewer, id)
  latest: read verdict.Verdict? = verdicts.last()
  ShownRelease {
    id,
    label: saved.label,
    started: saved.started.byline(db),
    sheet: latest?.sheet else db.todays_sheet(viewer, saved.results),
    passed: latest?.passed,
  }
}
