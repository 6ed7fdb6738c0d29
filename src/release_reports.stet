// What the page shows of releases.
import server/backend { User }
import ../share/number { Number }
import ../share/sheet { Sheet, Tally }
import ./history { JudgedRelease }
import ./judging
import ./release { Label, Release }
import ./source { Source, Sources }
import ./stamp { Byline }
import ./state { State, Viewer }
import ./verdict { LeftOut, Occasion, Verdict }

// `passed` is none while the release is open.
pub data ReleaseSummary {
  key id: Text,
  label: Label,
  passed: Bool?,
  tally: Tally,
  byline: Byline,
  verdict_count: Int,
}

export query list(user: User, db: State) -> List<ReleaseSummary> {
  summaries(db, state.viewer(user))
}

// Newest first.
pub fn summaries(db: State, viewer: Viewer) -> List<ReleaseSummary> {
  db.all_releases(viewer).map((id, saved) => summary_of(db, viewer, id, saved)).reversed()
}

fn summary_of(db: State, viewer: Viewer, id: Str, saved: Release) -> ReleaseSummary {
  verdict_count = db.verdict_count(viewer, id)
  standing = if verdict_count > 0 { some(db.verdict(viewer, id, verdict_count)) } else { none }
  ReleaseSummary {
    id,
    label: saved.label,
    passed: standing?.passed,
    tally: standing?.sheet.tally() else db.todays_sheet(viewer, saved.results).tally(),
    byline: saved.started.byline(db),
    verdict_count,
  }
}

pub data PreviousResult { release: Text, value: Number }

pub data Correction { case_name: Text, was: Number?, now: Number?, reason: Text }
pub type ShownOccasion = first | corrected(Correction) | judged_again

// A line in the list of a release's verdicts.
pub data ListedVerdict { key number: Int, passed: Bool, occasion: ShownOccasion, byline: Byline }

// `file_name` is none if the run was pasted.
pub data ShownSource { written: Text, file_name: Text?, byline: Byline }

pub data ShownVerdict {
  number: Int,
  passed: Bool,
  sheet: Sheet,
  left_out: List<LeftOut>,
  byline: Byline,
}

// `verdicts` has the oldest first, and `passed` is what the last one says. Only `verdict` comes
// with its sheet, and it's none while the release is open. `todays_sheet` sets the release's
// results against today's answers, and leaves out `todays_left_out_count` retired cases. `sources`
// has the loaded results of that verdict, or of the open release. It and `previous` are by case id.
pub data ShownRelease {
  id: Text,
  label: Label,
  started: Byline,
  verdicts: List<ListedVerdict>,
  verdict: ShownVerdict?,
  passed: Bool?,
  todays_sheet: Sheet,
  todays_left_out_count: Int,
  may_be_judged_again: Bool,
  previous: Map<Text, PreviousResult>,
  sources: Map<Text, ShownSource>,
}

// `wanted` is the number of the verdict to show. If there's no such verdict, it's the one that
// stands.
export query one(user: User, db: State, id: Text, wanted: Int?) -> ShownRelease {
  viewer = state.viewer(user)
  saved = db.release(viewer, id)
  count = db.verdict_count(viewer, id)
  var verdicts = List<ListedVerdict>(), shown: ShownVerdict? = none, last_sheet: Sheet? = none
  var sources = db.sources_of(viewer, id)
  for number in 1..=count {
    Verdict { passed, sheet, occasion, stamp, left_out } = db.verdict(viewer, id, number)
    byline = stamp.byline(db)
    verdicts.push(ListedVerdict {
      number,
      passed,
      occasion: shown_occasion(occasion, last_sheet, sheet),
      byline,
    })

    // A correction is typed, but one that came after the shown verdict changes nothing in it.
    if shown is none and occasion is :corrected(case_id, _) { _ = sources.swap_remove(case_id) }
    if number == wanted or (number == count and shown is none) {
      shown = ShownVerdict { number, passed, sheet, left_out, byline }
    }

    last_sheet = sheet
  }

  ShownRelease {
    id,
    label: saved.label,
    started: saved.started.byline(db),
    passed: verdicts.last()?.passed,
    todays_sheet: db.todays_sheet(viewer, last_sheet?.results else saved.results),
    todays_left_out_count: db.todays_left_out(viewer).size,
    may_be_judged_again: last_sheet is some(standing)
      and judging.why_not_judged_again(db, viewer, id, standing) is none,
    previous: results_before(history.judged_releases(db, viewer), id),
    sources: shown_sources(db, sources),
    verdicts,
    verdict: shown,
  }
}

fn shown_sources(db: State, sources: Sources) -> Map<Text, ShownSource> {
  var shown = Map<Text, ShownSource>()
  for case_id, Source { written, file_name, stamp } in sources {
    shown[case_id] = ShownSource { written, file_name, byline: stamp.byline(db) }
  }

  shown
}

// `before` is the sheet of the verdict before this one.
fn shown_occasion(occasion: Occasion, before: Sheet?, sheet: Sheet) -> ShownOccasion {
  match occasion {
    :first => :first
    :judged_again => :judged_again
    :corrected(case_id, reason) => :corrected(Correction {
      case_name: sheet.standard_for(case_id)?.name else panic("a corrected case is on the sheet"),
      was: before?.results.get(case_id),
      now: sheet.results.get(case_id),
      reason,
    })
  }
}

// Each case's last result before this release.
fn results_before(releases: [JudgedRelease], id: Str) -> Map<Text, PreviousResult> {
  var previous = Map<Text, PreviousResult>()
  for release in releases {
    if release.id == id { break }
    sheet = release.sheet
    for standard in sheet.standards {
      value = sheet.results.get(standard.case_id) else continue
      previous[standard.case_id] = PreviousResult { release: release.name, value }
    }
  }

  previous
}
