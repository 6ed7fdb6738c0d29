// A release that hasn't been judged yet. Each result is saved as it's typed.
import calls { Seen }
import router
import extra/data_table
import extra/data_table/grid
import widgets/dialog
import ../../share/sheet { Sheet }
import ../../src/judging
import ../../src/release { Candidate }
import ../../src/release_reports { ShownRelease }
import ../../src/releases
import ./figures { coverage_text, tally_text }
import ./open_results { open_results }
import ./result_cursor { result_cursor }
import ./result_rows { ResultCell, ResultColumn, ResultRow, figures_width, result_columns }
import ./sources { SourceCell, SourceCounts, SourceDialog }

pub view OpenRelease(release: ShownRelease, may_edit: Bool) {
  live results = open_results(release)
  live columns = result_columns("Checked answer")
  live table = data_table.table(@results.rows, row => row.case_id, @columns, is_paged: false)
  live cursor =
    result_cursor(@table, may_edit, on.edit: @results.save(value), on.trace: @tracing = value)
  live candidate = Candidate {
    label: release.label,
    sheet: @results.sheet,
    left_out_count: release.todays_left_out_count,
  }

  var tracing: ResultRow? = none

  <div class="alert notice">
    <p role="status">
      <strong>{forecast(@results.sheet)}</strong>" {tally_text(@results.sheet.tally())}."
    </p>
    if may_edit {
      <div class="row">
        <button class="ghost" on.click={await discard(release.id, @candidate)}>"Discard"</button>
        <button
          class="primary"
          disabled={@cursor.in_grid.editing?.problem is not none}
          on.click={await judge(release.id, @candidate)}
        >
          "Record verdict"
        </button>
      </div>
    }
  </div>
  <SourceCounts rows={@results.rows}/>
  <grid.Grid
    table={@table}
    cursor={@cursor.in_grid}
    label="Results"
    empty="No architect has defined a case yet."
    class="results release-results result-grid"
    style.--figures-width={figures_width(@results.rows, @results.sheet)}
    class.editable={may_edit}
  >
    view cell(row, field) {
      match ResultColumn.from_name(field) {
        some(:origin) => <SourceCell row={row} is_in_grid={true} on.show={@tracing = row}/>
        some(kind) => <ResultCell row={row} kind={kind} is_in_grid={true}/>
        none => {}
      }
    }
  </grid.Grid>
  if @tracing is some(row) { <SourceDialog row={row} on.close={@tracing = none}/> }
  if may_edit {
    <p class="muted footnote">
      "Click a result and type. Enter saves it and moves down. You can also paste a column of numbers."
    </p>
  }
}

fn forecast(sheet: Sheet) -> Literal {
  if sheet.passes() {
    "Ready to pass."
  } else if sheet.tally().outside > 0 {
    "This would fail."
  } else {
    "Waiting for results."
  }
}

fn judge(id: Text, candidate: Candidate) {
  Candidate { label, sheet, left_out_count } = candidate
  outcome = if sheet.passes() { "pass" } else { "fail" }
  is_sure = await dialog.confirm(
    "Record that {label.name} {if sheet.passes() { "passes" } else { "fails" }}?",
    detail: "{coverage_text(sheet.tally(), left_out_count)} A verdict stays in the log for good.",
    accept: "Record a {outcome}",
    is_destructive: not sheet.passes(),
  )

  // allow(unchecked-edit): This is just what the question described.
  if is_sure { await Server.judging.judge(id, Seen.of(candidate)) }
}

fn discard(id: Text, candidate: Candidate) {
  Candidate { label, sheet, left_out_count: _ } = candidate
  is_sure = await dialog.confirm(
    "Discard {label.name}?",
    detail: "It has {sheet.results.size.with_noun("result", "results")}, which will be lost.",
    accept: "Discard release",
    is_destructive: true,
  )

  if not is_sure { return }

  // allow(unchecked-edit): This is just what the question described.
  await Server.releases.discard(id, Seen.of(candidate))
  router.replace("/releases")
}
