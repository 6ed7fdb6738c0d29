// The judged releases in order, each with the verdict that stands.
import ./state { State, Viewer }
import ./verdict { Verdict }

pub data JudgedRelease { id: Text, name: Text, notes: Text, verdict: Verdict }

// Oldest first. An open release isn't here, so a half-typed result never shows as drift.
pub fn judged_releases(db: State, viewer: Viewer) -> List<JudgedRelease> {
  var judged = List<JudgedRelease>()
  for id, saved in db.all_releases(viewer) {
    var verdicts = db.verdicts_on(viewer, id)
    standing = verdicts.pop() else continue
    judged.push(JudgedRelease {
      id,
      name: saved.label.name,
      notes: saved.label.notes,
      verdict: standing,
    })
  }

  judged
}
