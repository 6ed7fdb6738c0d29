// An open release's results, with those that have been typed and are still on their way to the
// server. They show at once, and go back by themselves if the server refuses them.
import extra/data_table/grid
import ../../share/sheet { Sheet }
import ../../src/release_reports { ShownRelease, ShownSource }
import ../../src/releases { Entry }
import ./result_rows { ResultRow, result_rows }

pub helper open_results(release: ShownRelease) {
  live unsaved = Server.releases.enter_results.pending
    .filter(call => call.args.id == release.id)
    .flat_map(call => call.args.entries)

  pub live sheet = with_entries(release.todays_sheet, @unsaved)
  pub live rows = result_rows(@sheet, release.previous, still_loaded(release.sources, @unsaved))

  pub fn save(changes: [grid.Edit<ResultRow>]) {
    Server.releases.enter_results(release.id, changes.map(entry_of))
  }
}

fn entry_of(change: grid.Edit<ResultRow>) -> Entry {
  Entry { case_id: change.after.case_id, was: change.before.value, now: change.after.value }
}

fn with_entries(take sheet: Sheet, entries: [Entry]) -> Sheet {
  for entry in entries { sheet.set_result(entry.case_id, entry.now) }
  sheet
}

fn still_loaded(take loaded: Map<Text, ShownSource>, entries: [Entry]) -> Map<Text, ShownSource> {
  for entry in entries {
    if entry.now != entry.was { _ = loaded.swap_remove(entry.case_id) }
  }

  loaded
}
