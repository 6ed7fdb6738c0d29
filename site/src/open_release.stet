// A release that hasn't been judged yet. Each result is saved as it's typed.
import calls { Seen }
import router
import extra/data_table
import extra/data_table/grid
import widgets/dialog
import ../../share/sheet { Sheet }
import ../../src/judging
import ../../src/release { Candidate }
import ../../src/release_reports { ShownRelease, ShownSource }
import ../../src/releases { Entry }
import ./figures { coverage_text, tally_text }
import ./result_cursor { result_cursor }
import ./result_rows {
  ResultCell, ResultColumn, ResultRow, figures_width, result_columns, result_rows,
}
import ./sources { SourceCell, SourceCounts, SourceDialog }

pub view OpenRelease(release: ShownRelease, may_edit: Bool) {
  // Results show at once, and go back by themselves if the server refuses them.
  live unsaved = Server.releases.enter_results.pending
    .filter(call => call.args.id == release.id)
    .flat_map(call => call.args.entries)
  live sheet = with_entries(release.todays_sheet, @unsaved)
  live candidate = Candidate {
    label: release.label,
    sheet: @sheet,
    left_out_count: release.todays_left_out_count,
  }

  live columns = result_columns("Checked answer")
  live rows = result_rows(@sheet, release.previous, still_loaded(release.sources, @unsaved))
  live table = data_table.table(@rows, row => row.case_id, @columns, is_paged: false)
  live cursor = result_cursor(
    @table,
    may_edit,
    on.edit: Server.releases.enter_results(release.id, value.map(entry_of)),
    on.trace: @tracing = value,
  )
  var tracing: ResultRow? = none

  <div class="alert notice">
    <p role="status"><strong>{forecast(@sheet)}</strong>" {tally_text(@sheet.tally())}."</p>
    if may_edit {
      <div class="row">
        <button class="ghost" on.click={await discard(release.id, @candidate)}>"Discard"</button>
        <button
          class="primary"
          disabled={@cursor.in_grid.editing?.problem is not none}
          on.click={await judge(release.id, @candidate)}
        >
          "Record verdict"
        </button>
      </div>
    }
  </div>
  <SourceCounts rows={@rows}/>
  <grid.Grid
    table={@table}
    cursor={@cursor.in_grid}
    label="Results"
    empty="No architect has defined a case yet."
    class="results release-results result-grid"
    style.--figures-width={figures_width(@rows, @sheet)}
    class.editable={may_edit}
  >
    view cell(row, field) {
      match ResultColumn.from_name(field) {
        some(:origin) => <SourceCell row={row} is_in_grid={true} on.show={@tracing = row}/>
        some(kind) => <ResultCell row={row} kind={kind} is_in_grid={true}/>
        none => {}
      }
    }
  </grid.Grid>
  if @tracing is some(row) { <SourceDialog row={row} on.close={@tracing = none}/> }
  if may_edit {
    <p class="muted footnote">
      "Click a result and type. Enter saves it and moves down. You can also paste a column of numbers."
    </p>
  }
}

fn entry_of(change: grid.Edit<ResultRow>) -> Entry {
  Entry { case_id: change.after.case_id, was: change.before.value, now: change.after.value }
}

fn with_entries(take sheet: Sheet, entries: [Entry]) -> Sheet {
  for entry in entries { sheet.set_result(entry.case_id, entry.now) }
  sheet
}

fn still_loaded(take loaded: Map<Text, ShownSource>, entries: [Entry]) -> Map<Text, ShownSource> {
  for entry in entries {
    if entry.now != entry.was { _ = loaded.swap_remove(entry.case_id) }
  }

  loaded
}

fn forecast(sheet: Sheet) -> Literal {
  if sheet.passes() {
    "Ready to pass."
  } else if sheet.tally().outside > 0 {
    "This would fail."
  } else {
    "Waiting for results."
  }
}

fn judge(id: Text, candidate: Candidate) {
  Candidate { label, sheet, left_out_count } = candidate
  outcome = if sheet.passes() { "pass" } else { "fail" }
  is_sure = await dialog.confirm(
    "Record that {label.name} {if sheet.passes() { "passes" } else { "fails" }}?",
    detail: "{coverage_text(sheet.tally(), left_out_count)} A verdict stays in the log for good.",
    accept: "Record a {outcome}",
    is_destructive: not sheet.passes(),
  )

  // allow(unchecked-edit): This is just what the question described.
  if is_sure { await Server.judging.judge(id, Seen.of(candidate)) }
}

fn discard(id: Text, candidate: Candidate) {
  Candidate { label, sheet, left_out_count: _ } = candidate
  is_sure = await dialog.confirm(
    "Discard {label.name}?",
    detail: "It has {sheet.results.size.with_noun("result", "results")}, which will be lost.",
    accept: "Discard release",
    is_destructive: true,
  )

  if not is_sure { return }

  // allow(unchecked-edit): This is just what the question described.
  await Server.releases.discard(id, Seen.of(candidate))
  router.replace("/releases")
}
