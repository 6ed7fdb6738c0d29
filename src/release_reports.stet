// What the page shows of releases.
import server/backend { User }
import ../share/number { Number }
import ../share/sheet { Sheet, Tally }
import ./history { JudgedRelease }
import ./judging
import ./release { Label, Release }
import ./source { Source, Sources }
import ./stamp { Byline }
import ./state { State, Viewer }
import ./verdict { LeftOut, Occasion, Verdict }

// `passed` is none while the release is open.
pub data ReleaseSummary {
  key id: Text,
  label: Label,
  passed: Bool?,
  tally: Tally,
  byline: Byline,
  verdict_count: Int,
}

export query list(user: User, db: State) -> List<ReleaseSummary> {
  summaries(db, state.viewer(user))
}

// Newest first.
pub fn summaries(db: State, viewer: Viewer) -> List<ReleaseSummary> {
  db.all_releases(viewer).map((id, saved) => summary_of(db, viewer, id, saved)).reversed()
}

fn summary_of(db: State, viewer: Viewer, id: Str, saved: Release) -> ReleaseSummary {
  verdict_count = db.verdict_count(viewer, id)
  standing = if verdict_count > 0 { some(db.verdict(viewer, id, verdict_count)) } else { none }
  ReleaseSummary {
    id,
    label: saved.label,
    passed: standing?.passed,
    tally: standing?.sheet.tally() else db.todays_sheet(viewer, saved.results).tally(),
    byline: saved.started.byline(db),
    verdict_count,
  }
}

pub data PreviousResult { release: Text, value: Number }

pub data Correction { case_name: Text, was: Number?, now: Number?, reason: Text }
pub type ShownOccasion = first | corrected(Correction) | judged_again

// A line in the list of a release's verdicts.
pub data ListedVerdict { key number: Int, passed: Bool, occasion: ShownOccasion, byline: Byline }

// `file_name` is none if the run was pasted.
pub data ShownSource { written: Text, file_name: Text?, byline: Byline }

pub data ShownVerdict {
  number: Int,
  passed: Bool,
  sheet: Sheet,
  left_out: List<LeftOut>,
  byline: Byline,
}

// `verdicts` has the oldest first, and `passed` is what the last one says. Only `verdict` comes
// with its sheet, and it's none while the release is open. `todays_sheet` sets the release's
// results against today's answers, and leaves out `todays_left_out_count` retired cases. `sources`
// has the loaded results of that verdict, or of the open release. It and `previous` are by case id.
pub data ShownRelease {
  id: Text,
  label: Label,
  started: Byline,
  verdicts: List<ListedVerdict>,
  verdict: ShownVerdict?,
  passed: Bool?,
  todays_sheet: Sheet,
  todays_left_out_count: Int,
  may_be_judged_again: Bool,
  previous: Map<Text, PreviousResult>,
  sources: Map<Text, ShownSource>,
}

// `wanted` is the number of the verdict to show. If there's no such verdict, it's the one that
// stands.
export query one(user: User, db: State, id: Text, wanted: Int?) -> ShownRelease {
  viewer = state.viewer(user)
  saved = db.release(viewer, id)
  (verdicts, occasions) = listed_verdicts(db, viewer, id)
  count = verdicts.size
  shown_number = if wanted is some(number) and 1 <= number <= count { number } else { count }
  standing = shown_verdict(db, viewer, id, count)
  sources = source.after_corrections(db.sources_of(viewer, id), occasions[..shown_number])
  ShownRelease {
    id,
    label: saved.label,
    started: saved.started.byline(db),
    passed: standing?.passed,
    todays_sheet: db.todays_sheet(viewer, standing?.sheet.results else saved.results),
    todays_left_out_count: db.todays_left_out(viewer).size,
    may_be_judged_again: standing is some(last)
      and judging.why_not_judged_again(db, viewer, id, last.sheet) is none,
    previous: results_before(history.judged_releases(db, viewer), id),
    sources: shown_sources(db, sources),
    verdicts,
    verdict: shown_verdict(db, viewer, id, shown_number),
  }
}

// The release's verdicts as they're listed, and the occasion that each was saved with.
fn listed_verdicts(db: State, viewer: Viewer, id: Str) -> (List<ListedVerdict>, List<Occasion>) {
  var listed = List<ListedVerdict>(), occasions = List<Occasion>(), before: Sheet? = none
  for number in 1..=db.verdict_count(viewer, id) {
    Verdict { passed, sheet, occasion, stamp, .. } = db.verdict(viewer, id, number)
    shown = shown_occasion(occasion, before, sheet)
    listed.push(ListedVerdict { number, passed, occasion: shown, byline: stamp.byline(db) })
    occasions.push(occasion)
    before = sheet
  }

  (listed, occasions)
}

// `number` is 0 for a release that has no verdict yet.
fn shown_verdict(db: State, viewer: Viewer, id: Str, number: Int) -> ShownVerdict? {
  if number == 0 { return none }
  Verdict { passed, sheet, stamp, left_out, .. } = db.verdict(viewer, id, number)
  ShownVerdict { number, passed, sheet, left_out, byline: stamp.byline(db) }
}

fn shown_sources(db: State, sources: Sources) -> Map<Text, ShownSource> {
  var shown = Map<Text, ShownSource>()
  for case_id, Source { written, file_name, stamp } in sources {
    shown[case_id] = ShownSource { written, file_name, byline: stamp.byline(db) }
  }

  shown
}

// `before` is the sheet of the verdict before this one.
fn shown_occasion(occasion: Occasion, before: Sheet?, sheet: Sheet) -> ShownOccasion {
  match occasion {
    :first => :first
    :judged_again => :judged_again
    :corrected(case_id, reason) => :corrected(Correction {
      case_name: sheet.standard_for(case_id)?.name else panic("a corrected case is on the sheet"),
      was: before?.results.get(case_id),
      now: sheet.results.get(case_id),
      reason,
    })
  }
}

// Each case's last result before this release.
fn results_before(releases: [JudgedRelease], id: Str) -> Map<Text, PreviousResult> {
  var previous = Map<Text, PreviousResult>()
  for release in releases {
    if release.id == id { break }
    sheet = release.sheet
    for standard in sheet.standards {
      value = sheet.results.get(standard.case_id) else continue
      previous[standard.case_id] = PreviousResult { release: release.name, value }
    }
  }

  previous
}
