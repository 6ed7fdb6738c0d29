// Asking for a verdict. A developer chooses when, and share/sheet.stet decides what it is.
import calls { Seen }
import server/backend { Tx }
import ../share/number { Number }
import ../share/sheet { Sheet }
import ./reference_case { Reason }
import ./release { Candidate, Retrial }
import ./stamp { Stamp }
import ./state { State, Viewer }
import ./verdict { Verdict }

const has_changed =
  "This release or one of its cases has just changed. Look again, and then ask for the verdict."

const no_cases = "There are no reference cases to judge it by. An architect has to add one."

// A verdict can't be taken back, so it's only given on what the developer was looking at.
export mutation judge(edit db: State, edit tx: Tx, id: Text, seen: Seen<Candidate>) {
  viewer = state.developer(tx)
  candidate = db.candidate(viewer, id)
  seen.check_unchanged(candidate, message: has_changed)
  if candidate.sheet.standards.is_empty() { fail calls.invalid(no_cases) }
  db.add_verdict(id, 1, Verdict(candidate.sheet, db.todays_left_out(viewer), :first, Stamp(tx)))
}

// Puts right a result that was mistyped or left out. The new verdict has the same answers and
// retired cases as the one that it follows, whose number is `seen`.
export mutation correct(
  edit db: State,
  edit tx: Tx,
  id: Text,
  seen: Seen<Int>,
  case_id: Text,
  value: Number,
  reason: Reason,
) {
  (number, standing) = db.standing_verdict(state.developer(tx), id)
  seen.check_unchanged(
    number,
    message: "This release has just had a new verdict. Look at that first.",
  )
  var sheet = standing.sheet
  if sheet.standard_for(case_id) is none {
    fail calls.invalid("This release wasn't judged on that case.")
  }

  if sheet.results.get(case_id) == value {
    fail calls.invalid("That's the result that's recorded already.", field: "value")
  }

  sheet.results[case_id] = value
  db.add_verdict(
    id,
    number + 1,
    Verdict(sheet, standing.left_out, :corrected(case_id, reason), Stamp(tx)),
  )
}

// Judges the same results against today's answers, as when an architect has found one to be wrong.
export mutation judge_again(edit db: State, edit tx: Tx, id: Text, seen: Seen<Retrial>) {
  viewer = state.developer(tx)
  (number, standing) = db.standing_verdict(viewer, id)
  if why_not_judged_again(db, viewer, id, standing.sheet) is some(reason) {
    fail calls.invalid(reason)
  }

  sheet = db.todays_sheet(viewer, standing.sheet.results)
  left_out = db.todays_left_out(viewer)
  seen.check_unchanged(Retrial { sheet, left_out_count: left_out.size }, message: has_changed)
  db.add_verdict(id, number + 1, Verdict(sheet, left_out, :judged_again, Stamp(tx)))
}

// The page asks this too, so that it offers only what would work.
pub fn why_not_judged_again(db: State, viewer: Viewer, id: Str, standing: Sheet) -> Literal? {
  if not db.is_newest_judged(viewer, id) {
    return "A newer release has been judged, so this one keeps the answers that it was judged against."
  }

  today = db.todays_sheet(viewer, standing.results)
  if today.standards.is_empty() { return no_cases }
  if today.has_same_answers(standing) {
    return "This release has already been judged against today's answers."
  }

  none
}
