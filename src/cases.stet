// What architects do to reference cases.
import calls
import unicode
import server/backend { Tx, User }
import ./reference_case { Case, Details }
import ./state { State, Viewer }

pub data CaseRow { key id: Text, name: Text, area: Text }

export query list(user: User, db: State) -> List<CaseRow> {
  db.all_cases(state.viewer(user))
    .map((id, saved) => CaseRow { id, name: saved.details.name, area: saved.details.area })
}

// Returns the new case's id.
export mutation add(edit db: State, edit tx: Tx, details: Details) -> Text {
  viewer = state.architect(tx)
  id = tx.new_id()
  check_name_is_free(db, viewer, id, details.name)
  db.add_case(id, Case { details })
  id
}

// Two cases with one name would get each other's results.
fn check_name_is_free(db: State, viewer: Viewer, id: Str, name: Str) {
  wanted = unicode.name_key(name)
  for other_id, other in db.all_cases(viewer) {
    if other_id != id and unicode.name_key(other.details.name) == wanted {
      fail calls.invalid("Another case already has that name.", field: "name")
    }
  }
}
