// What developers do to a release before it's judged.
import calls { Edit, Seen }
import server/backend { Tx }
import ../share/number { Number }
import ./names
import ./release { Candidate, Label, Release }
import ./source
import ./stamp { Stamp }
import ./state { State, Viewer }

// Returns the new release's id. Only one is open at a time, so that "the previous release" never
// changes under someone who is comparing with it.
export mutation start(edit db: State, edit tx: Tx, label: Label) -> Text {
  viewer = state.developer(tx)
  if db.open_release(viewer) is some((_, open)) {
    fail calls.invalid("{open.label.name} is still open. Record its verdict or discard it first.")
  }

  id = tx.new_id()
  check_name_is_free(db, viewer, id, label.name)
  db.add_release(id, Release { label, started: Stamp(tx) })
  id
}

export mutation relabel(edit db: State, edit tx: Tx, id: Text, label: Edit<Label>) -> Label {
  viewer = state.developer(tx)
  var saved = db.release(viewer, id)
  changed = label.over(saved.label)
  if changed.name != saved.label.name and db.is_judged(viewer, id) {
    fail calls.invalid("This release has been judged, so it keeps its name.", field: "name")
  }

  if changed.name != saved.label.name { check_name_is_free(db, viewer, id, changed.name) }
  saved.label = changed
  db.put_release(id, saved)
  saved.label
}

// One cell of the sheet: what the developer saw there, and what they typed. None is a blank.
pub data Entry { case_id: Text, was: Number?, now: Number? }

// Several developers can fill in one release together, but none overwrites a result unseen.
export mutation enter_results(edit db: State, edit tx: Tx, id: Text, entries: List<Entry>) {
  viewer = state.developer(tx)
  var saved = db.unjudged_release(viewer, id)
  var changed = List<Text>()
  spec first_results = saved.results
  for entry in entries {
    invariant every case_id: Text {
      changed.has(case_id) or saved.results.get(case_id) == first_results.get(case_id)
    }

    case = db.case(viewer, entry.case_id)
    if not case.is_in_use() {
      fail calls.invalid("“{case.details.name}” has been retired, so it takes no more results.")
    }

    current = saved.results.get(entry.case_id)
    if current != entry.was and current != entry.now {
      fail calls.invalid(
        "The result for “{case.details.name}” has just been changed by someone else, so yours wasn't saved."
      )
    }

    if current != entry.now { changed.push(entry.case_id) }
    if entry.now is some(value) {
      saved.results[entry.case_id] = value
    } else {
      _ = saved.results.swap_remove(entry.case_id)
    }
  }

  db.put_release(id, saved)

  // A release's sources are one large row, so it's only written again if it loses one.
  sources = db.sources_of(viewer, id)
  if changed.any(case_id => sources.has(case_id)) {
    db.put_sources(id, source.after_typing(sources, changed))
  }
}

export mutation discard(edit db: State, edit tx: Tx, id: Text, seen: Seen<Candidate>) {
  seen.check_unchanged(db.candidate(state.developer(tx), id))
  db.remove_release(id)
}

fn check_name_is_free(db: State, viewer: Viewer, id: Str, name: Str) {
  wanted = names.key_of(name)
  for other_id, other in db.all_releases(viewer) {
    if other_id != id and names.key_of(other.label.name) == wanted {
      fail calls.invalid("{other.label.name} is already in the log.", field: "name")
    }
  }
}
