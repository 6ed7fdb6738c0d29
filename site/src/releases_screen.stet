// The table of releases, newest first.
import fields
import icons { Icon }
import extra/data_table { DataTable, column }
import ../../src/account
import ../../src/release_reports { ReleaseSummary }
import ../../src/spreadsheet
import ./figures { OutcomeBadge, byline_text, outcome_label, tally_text }
import ./layout { Shell }
import ./release_forms { LogReleaseButton }

data ReleaseRow {
  id: Text,
  name: Text,
  notes: Text,
  passed: Bool?,
  outcome: Text,
  cases: Text,
  byline: Text,
  verdict_count: Int,
}

ReleaseRow is fields.Fields

fn row_of(release: ReleaseSummary) -> ReleaseRow {
  ReleaseSummary { id, label, passed, tally, byline, verdict_count } = release
  ReleaseRow {
    id,
    name: label.name,
    notes: label.notes,
    passed,
    outcome: outcome_label(passed),
    cases: tally_text(tally),
    byline: byline_text(byline),
    verdict_count,
  }
}

view ReleasesScreen() at "/releases" in Shell {
  live me = await Server.account.me()
  live summaries = await Server.release_reports.list()
  live columns = [
    column("name", "Release", sortable: false),
    column("outcome", "Verdict", sortable: false, filter: true),
    column("cases", "Cases", sortable: false, searchable: false),
    column("notes", "What changed", sortable: false, cell_class: "wrap"),
    column("byline", "Logged by", sortable: false),
  ]
  live table = data_table.table(@summaries.map(row_of), row => row.id, @columns)

  <title>"Releases"</title>
  <header>
    <hgroup>
      <h1>"Releases"</h1>
      <p>
        "A release passes only if every case has a result within tolerance of its checked answer."
      </p>
    </hgroup>
    <div class="row">
      if @summaries.any(release => release.passed is not none) {
        <button class="ghost" on.click={await download_log()}>
          <Icon name={icons.download}/>"Download CSV"
        </button>
      }
      if @me.may_log_releases { <LogReleaseButton newest={@summaries.first()}/> }
    </div>
  </header>
  <DataTable table={@table} label="Releases" empty="No developer has logged a release yet.">
    view cell(row, field) {
      match field {
        "name" => <a class="row-link" href="/releases/{row.id}"><strong>{row.name}</strong></a>
        "outcome" => {
          <OutcomeBadge passed={row.passed}/>
          if row.verdict_count > 1 { <small class="muted">" Verdict {row.verdict_count}"</small> }
        }
        else => "{@table.cell_text(row, field)}"
      }
    }
  </DataTable>
}

fn download_log() {
  text = await Server.spreadsheet.csv_text()
  Files.download(Files.from_bytes("creeping-numbers.csv", "text/csv", text.bytes))
}
