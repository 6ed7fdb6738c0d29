// The judged releases in order, each with all the cases that it has been judged on.
import ../share/sheet { Sheet, Standard }
import ./state { State, Viewer }

// `sheet` is that of the verdict that stands. It also has any case that was retired before the
// release was judged again, as the last verdict on that case had it.
pub data JudgedRelease { id: Text, name: Text, notes: Text, sheet: Sheet }

// Oldest first. An open release isn't here, so a half-typed result never shows as drift.
pub fn judged_releases(db: State, viewer: Viewer) -> List<JudgedRelease> {
  var judged = List<JudgedRelease>()
  for id, saved in db.all_releases(viewer) {
    count = db.verdict_count(viewer, id)
    if count == 0 { continue }
    var sheet = db.verdict(viewer, id, count).sheet

    // A new verdict never drops a result, so the one that stands still has those cases' results.
    for number in reverse 1..count {
      sheet.standards += dropped(db.verdict(viewer, id, number).sheet.standards, sheet.standards)
    }

    judged.push(JudgedRelease { id, name: saved.label.name, notes: saved.label.notes, sheet })
  }

  judged
}

// Those of the `earlier` standards whose cases aren't among the `later`.
fn dropped(earlier: [Standard], later: [Standard]) -> List<Standard> {
  kept = Set.of(later.map(standard => standard.case_id[..]))
  earlier.filter(standard => not kept.has(standard.case_id))
}
