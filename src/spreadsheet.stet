// The whole log as a CSV file, for a surveyor or for an architect's own sums.
import csv
import server/backend { User }
import ../share/sheet { Standard }
import ./state { State }
import ./verdict { Verdict }

const headings: List<Text> = [
  "Release", "Verdict number", "Verdict", "Recorded at", "Recorded by", "Case", "Unit",
  "Checked answer", "Allowed difference", "Result", "Within tolerance",
]

// It has a row for each case of each verdict, including those that have been replaced.
export query csv_text(user: User, db: State) -> Text {
  viewer = state.viewer(user)

  // A spreadsheet would turn a release or a case called 4.10 into 4.1 if it took that for a number.
  var file =
    csv.Writer.for_people(',', [:codes, :general, :general, :general, :words, :words, :words])
  file.write_row(headings)
  for id, release in db.all_releases(viewer) {
    for number in 1..=db.verdict_count(viewer, id) {
      verdict = db.verdict(viewer, id, number)
      outcome = if verdict.passed { "passed" } else { "failed" }
      byline = verdict.stamp.byline(db)
      about: List<Text> = [release.label.name, "{number}", outcome, "{byline.at}", byline.name]
      for standard in verdict.sheet.standards {
        file.write_row(copy about + cells_of(verdict, standard))
      }
    }
  }

  // Without this mark, Excel garbles a unit such as m³.
  "\u{feff}{file.take_text()}"
}

fn cells_of(verdict: Verdict, standard: Standard) -> List<Text> {
  Standard { case_id, name, unit, target, .. } = standard
  (value, is_within) = match verdict.sheet.results.get(case_id) {
    some(found) => ("{found}", if target.accepts(found) { "yes" } else { "no" })
    none => ("", "missing")
  }

  [name, unit, "{target.answer}", target.allowance().plain(), value, is_within]
}
