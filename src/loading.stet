// Loading a run's results into the open release.
import calls { Seen }
import server/backend { Tx, User }
import ./preview { Change, Preview, preview_of }
import ./run_lines
import ./source
import ./stamp { Stamp }
import ./state { State, Viewer }

export query try_out(
  user: User,
  db: State,
  id: Text,
  text: Text,
  shorten: Bool = false,
) -> Preview {
  previewed(db, state.developers_viewer(user), id, text, shorten)
}

// The text is read again, so a caller can't save anything that it doesn't say. `seen` is the
// preview's changes, and `file_name` is none if the text was pasted.
export mutation load(
  edit db: State,
  edit tx: Tx,
  id: Text,
  text: Text,
  file_name: Text?,
  seen: Seen<Map<Text, Change>>,
  shorten: Bool = false,
) {
  // Each result that the preview showed is saved, over the one that it showed, and rounding hasn't
  // brought it within the tolerance that stands now, or moved it far.
  claim if succeeds {
    every case_id, change in seen.value {
      (old db).saved_result(id, case_id) == change.was
        and db.saved_result(id, case_id) == change.now
        and db.saved_case(case_id) is some(case)
        and change.is_fair_to(case, shorten)
    }
  }

  // Shortened or not, each result's source has the number as its line wrote it.
  claim if succeeds {
    every case_id, change in seen.value {
      change.now is none or db.saved_source(id, case_id)?.written == change.written
    }
  }

  // No other result changes, in this release or another.
  claim every case_id: Text {
    seen.value.has(case_id) or db.saved_result(id, case_id) == (old db).saved_result(id, case_id)
  }

  claim every other: Text {
    every case_id: Text {
      other == id or db.saved_result(other, case_id) == (old db).saved_result(other, case_id)
    }
  }

  // Loading never records a verdict.
  claim never uses State.add_verdict

  viewer = state.developer(tx)
  Preview { problems, changes, sheet, .. } = previewed(db, viewer, id, text, shorten)
  seen.check_unchanged(
    changes,
    message: "Something has changed since the preview, so nothing was saved.",
  )
  if not problems.is_empty() {
    fail calls.invalid("The text has a problem, so nothing was saved.").with_code("has_problem")
  }

  var saved = db.release(viewer, id)
  saved.results = sheet.results
  db.put_release(id, saved)
  db.put_sources(id, source.after_load(db.sources_of(viewer, id), changes, file_name, Stamp(tx)))
}

fn previewed(db: State, viewer: Viewer, id: Str, text: Str, shorten: Bool) -> Preview {
  sheet = db.todays_sheet(viewer, db.unjudged_release(viewer, id).results)
  preview_of(run_lines.lines_of(text), db.all_cases(viewer), sheet, shorten)
}
