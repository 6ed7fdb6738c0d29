// Whether each result was typed or loaded, and where a loaded one came from.
import locale
import widgets/dialog
import ../../src/release_reports { ShownSource }
import ./figures { with_unit }
import ./result_rows { ResultRow }

pub view SourceCounts(rows: List<ResultRow>) {
  live loaded = rows.count(row => row.source is not none)
  live typed = rows.count(row => row.value is not none) - @loaded

  if @loaded + @typed > 0 {
    <p class="muted footnote source-counts">"Results: {@loaded} loaded, {@typed} typed."</p>
  }
}

pub view SourceCell(row: ResultRow, is_in_grid: Bool = false, on.show) {
  if row.source is not none {
    <button
      class="link"
      aria-label="Loaded: source of {row.name}"
      tabindex={if is_in_grid { -1 } else { 0 }}
      on.click={on.show()}
    >
      "Loaded"
    </button>
  } else if row.value is not none {
    <span class="muted">"Typed"</span>
  }
}

pub view SourceDialog(row: ResultRow, on.close) {
  (some(value), some(ShownSource { written, file_name, byline })) =
    (row.value, row.source) else return

  <dialog.Dialog aria-label="Where this result came from" class="form-dialog" on.close={on.close()}>
    <h2 class="prose">"{row.name}: {with_unit("{value}", row.unit)}"</h2>
    <dl class="source">
      <dt>"Loaded by"</dt>
      <dd>{byline.name}</dd>
      <dt>"When"</dt>
      <dd>{locale.date_time(byline.at)}</dd>
      <dt>"As written"</dt>
      <dd><code>{written}</code></dd>
      if file_name is some(name) {
        <dt>"File"</dt>
        <dd><code>{name}</code></dd>
      } else {
        <dt>"Source"</dt>
        <dd>"pasted"</dd>
      }
    </dl>
    <footer class="row"><button type="button" on.click={on.close()}>"Close"</button></footer>
  </dialog.Dialog>
}
