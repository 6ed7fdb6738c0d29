// What a load would do: its problems, the lines that it skips, and then the rest.
import fields
import extra/data_table { column }
import ../../share/number { Number }
import ../../src/preview { Change, Preview }
import ./figures { tally_text, with_unit }

// `shorten` is the box "Shorten results". `is_behind` says that it has been changed, and its
// preview hasn't come yet.
pub view LoadPreview(
  preview: Preview,
  file_name: Text?,
  release_name: Str,
  shorten: Bool,
  is_behind: Bool,
  is_saving: Bool,
  on.shorten: Bool,
  on.cancel,
  on.confirm,
) {
  live sheet = preview.sheet
  live outcome = "{release_name} {if @sheet.passes() { "would" } else { "wouldn't" }} pass."
  live missing = @sheet.standards.filter(it => not @sheet.results.has(it.case_id))
  live has_problems = not preview.problems.is_empty()

  <p class="muted prose">
    "This is a preview of {file_name else "the pasted text"}. Nothing is saved yet."
  </p>
  <div class="alert notice" class.danger={@has_problems}>
    <p role="status">
      if @has_problems {
        <strong>
          "{preview.problems.size.with_noun("problem stops", "problems stop")} this load."
        </strong>
        " Leaving out lines with problems, {@outcome}"
      } else {
        <strong>{@outcome}</strong>" {tally_text(@sheet.tally())}."
      }
    </p>
    <div class="row">
      <button class="ghost" autofocus on.click={on.cancel()}>"Cancel"</button>
      <button
        class="primary"
        disabled={@has_problems or is_behind}
        aria-busy={if is_saving { true } else { none }}  // Even "false" would make it pale.
        on.click={on.confirm()}
      >
        "Save results"
      </button>
    </div>
  </div>
  <div>
    <label>
      <input
        type="checkbox"
        aria-describedby="shorten-hint"
        data-never-store=""
        checked={shorten}
        disabled={is_saving}
        on.change={on.shorten(checked)}
      />
      "Shorten results"
    </label>
    <p id="shorten-hint" class="muted footnote">
      "No result moves by more than a thousandth of its tolerance, and its source keeps every digit."
    </p>
  </div>
  <Remarks title="Problems" lines={preview.problems.map(it => (it.line, it.reason))}/>
  <Remarks title="Skipped lines" lines={preview.skipped.map(it => (some(it.line), it.reason))}/>
  if not preview.changes.is_empty() { <Changes preview={preview}/> }
  <Remarks title="Cases that would have no result" lines={@missing.map(it => (none, it.name))}/>
}

// A long list scrolls by itself, so that it doesn't push the next one out of reach.
view Remarks(title: Str, lines: List<(Int?, Text)>) {
  if not lines.is_empty() {
    <section>
      <h2>"{title} ({lines.size.with_commas()})"</h2>
      <ul class="remarks" aria-label={title} tabindex="0">
        for i, (line, words) in lines key i row_height 32 {
          <li>
            if line is some(number) { <strong>"Line {number}: "</strong> }
            {words}
          </li>
        }
      </ul>
    </section>
  }
}

data ChangeRow { case_id: Text, name: Text, change: Change }
ChangeRow is fields.Fields

// In the order of their lines.
fn rows_of(preview: Preview) -> List<ChangeRow> {
  preview.sheet.standards
    .filter_map(it => ChangeRow {
      case_id: it.case_id,
      name: it.name,
      change: try preview.changes.get(it.case_id),
    })
    .sorted_by(row => row.change.line)
}

view Changes(preview: Preview) {
  live columns = [
    column("name", "Case", sortable: false, cell_class: "wrap"),
    column("line", "Line", numeric: true, has_data: false),
    column("was", "Old result", numeric: true, has_data: false),
    column("now", "New result", numeric: true, has_data: false),
    column("effect", "Change", cell_class: "wrap", has_data: false),
  ]
  live table = data_table.table(rows_of(preview), row => row.case_id, @columns, is_paged: false)

  <section>
    <h2>"Results ({preview.changes.size.with_commas()})"</h2>
    <data_table.Table table={@table} label="Results to load" class="results changes">
      view cell(row, field) {
        match field {
          "name" => "{row.name}"
          "line" => "{row.change.line}"
          "was" => <Amount value={row.change.was} unit={row.change.unit}/>
          "now" => <Amount value={row.change.now} unit={row.change.unit}/>
          else => <Marks change={row.change}/>
        }
      }
    </data_table.Table>
  </section>
}

view Amount(value: Number?, unit: Str) {
  if value is some(number) {
    {with_unit("{number}", unit)}
  } else {
    <span class="muted">"None"</span>
  }
}

view Marks(change: Change) {
  if change.now == change.was {
    <span class="badge">"Unchanged"</span>
  } else if change.was is none {
    <span class="badge success">"New"</span>
  } else if change.now is none {
    <span class="badge warning">"Clearing"</span>
  } else {
    <span class="badge primary">"Replacing"</span>
  }
  if change.is_rounded {
    " "<span class="badge" data-tip="From {change.written}">"Rounded"</span>
  }
  if change.is_outside { " "<span class="badge danger">"Outside tolerance"</span> }
}
