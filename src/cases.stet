// What architects do to reference cases.
import calls { Edit, Seen }
import server/backend { Tx }
import ../share/target { Target }
import ./history
import ./names
import ./reference_case { Answer, Case, Details, PastRetirement, Reason, Retirement }
import ./stamp { Stamp }
import ./state { State, Viewer }

// Returns the new case's id.
export mutation add(
  edit db: State,
  edit tx: Tx,
  details: Details,
  target: Target,
  basis: Reason,
) -> Text {
  viewer = state.architect(tx)
  id = tx.new_id()
  check_name_is_free(db, viewer, id, details.name, "name")
  check_output_name_is_free(db, viewer, id, details.output_name)
  db.add_case(id, Case { details, answers: [Answer { target, basis, stamp: Stamp(tx) }] })
  id
}

export mutation describe(edit db: State, edit tx: Tx, id: Text, details: Edit<Details>) -> Details {
  viewer = state.architect(tx)
  var saved = db.case(viewer, id)
  changed = details.over(saved.details)
  if changed.name != saved.details.name { check_name_is_free(db, viewer, id, changed.name, "name") }
  if changed.output_name != saved.details.output_name {
    check_output_name_is_free(db, viewer, id, changed.output_name)
  }

  if changed.unit != saved.details.unit and is_in_a_release(db, viewer, id) {
    fail calls.invalid(
      "Releases have been logged in this unit. For another unit, add a new case.",
      field: "unit",
    )
  }

  saved.details = changed
  db.put_case(id, saved)
  saved.details
}

export mutation revise_answer(
  edit db: State,
  edit tx: Tx,
  id: Text,
  target: Edit<Target>,
  basis: Reason,
) -> Target {
  var saved = db.case(state.architect(tx), id)
  revised = target.over(saved.target())
  if revised == saved.target() {
    fail calls.invalid("The answer and the tolerance are the same as before.")
  }

  saved.answers.push(Answer { target: revised, basis, stamp: Stamp(tx) })
  db.put_case(id, saved)
  revised
}

export mutation retire(edit db: State, edit tx: Tx, id: Text, reason: Reason) {
  var saved = db.case(state.architect(tx), id)
  if not saved.is_in_use() { fail calls.invalid("This case has already been retired.") }
  saved.retirement = Retirement { reason, stamp: Stamp(tx) }
  db.put_case(id, saved)
}

// `retired_at` is when the retirement that they saw was made, so that this can't undo a later one.
export mutation restore(edit db: State, edit tx: Tx, id: Text, retired_at: Seen<Moment>) {
  var saved = db.case(state.architect(tx), id)
  retirement = saved.retirement else return
  retired_at.check_unchanged(retirement.stamp.at)
  saved.past_retirements.push(PastRetirement { retirement, returned: Stamp(tx) })
  saved.retirement = none
  db.put_case(id, saved)
}

fn is_in_a_release(db: State, viewer: Viewer, id: Str) -> Bool {
  db.all_releases(viewer).any((_, release) => release.results.has(id))
    or history.judged_releases(db, viewer).any(it => it.sheet.standard_for(id) is not none)
}

// Two cases with one name would get each other's results.
fn check_name_is_free(db: State, viewer: Viewer, id: Str, name: Str, field: Str) {
  wanted = names.key_of(name)
  for other_id, other in db.all_cases(viewer) {
    if other_id == id or not other.details.name_keys().has(wanted) { continue }
    if names.key_of(other.details.name) == wanted {
      fail calls.invalid("Another case already has that name.", field: field)
    }

    fail calls.invalid("That's already the output name of “{other.details.name}”.", field: field)
  }
}

fn check_output_name_is_free(db: State, viewer: Viewer, id: Str, name: Str) {
  if not names.key_of(name).is_empty() { check_name_is_free(db, viewer, id, name, "output_name") }
}
