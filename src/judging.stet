// Asking for a verdict. A developer chooses when, and verdict.stet decides what it is.
import calls { Seen }
import server/backend { Tx }
import ./stamp { Stamp }
import ./state { State }
import ./verdict { Sheet, Verdict }

const sheet_has_changed =
  "A result or a checked answer has just changed. Look again, and then ask for the verdict."

// A verdict can't be taken back, so it's only given on the sheet that the developer was looking at.
export mutation judge(edit db: State, edit tx: Tx, id: Text, seen: Seen<Sheet>) {
  viewer = state.developer(tx)
  sheet = db.todays_sheet(viewer, db.unjudged_release(viewer, id).results)
  seen.check_unchanged(sheet, message: sheet_has_changed)
  check_has_cases(sheet)
  db.add_verdict(id, 1, Verdict(sheet, :first, Stamp(tx)))
}

fn check_has_cases(sheet: Sheet) {
  if sheet.standards.is_empty() {
    fail calls.invalid("There are no reference cases to judge it by. An architect has to add one.")
  }
}
