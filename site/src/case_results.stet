// The numbers behind a case's chart.
import fields
import extra/data_table { column }
import ../../share/number { Number }
import ../../share/target { Target }
import ../../src/drift { Point }
import ./figures { Gauge, target_text, widest }

data ResultRow { id: Text, release: Text, value: Number?, step: Text, target: Target }
ResultRow is fields.Fields

fn row_of(point: Point) -> ResultRow {
  Point { release_id, release, value, step, target } = point
  ResultRow { id: release_id, release, value, step: step?.signed() else "", target }
}

fn numbers_in(point: Point) -> List<Text> {
  Point { value, step, target, .. } = point
  [
    "{target.answer}",
    "{target.tolerance}",
    value.map(it => "{it}") else "",
    step?.signed() else "",
    value?.minus(target.answer).signed() else "",
  ]
}

// Newest first, and each against the answer that it was judged by.
pub view CaseResults(points: List<Point>, unit: Str) {
  live columns = [
    column("release", "Release", sortable: false),
    column("answer", "Judged against", numeric: true, has_data: false),
    column("value", "Result", sortable: false, numeric: true),
    column("step", "From previous", sortable: false, numeric: true),
    column("offset", "From answer", numeric: true, has_data: false),
    column("used", "Tolerance used", numeric: true, has_data: false),
  ]
  live table = data_table.table(points.reversed().map(row_of), row => row.id, @columns)

  <section>
    <h2>"Results"</h2>
    <data_table.Table
      table={@table}
      label="Results"
      class="case-results"
      style.--figure-width={widest(points.flat_map(numbers_in))}
    >
      view cell(row, field) { <ResultCell row={row} field={field} unit={unit}/> }
    </data_table.Table>
    if @table.page_count > 1 { <data_table.Footer table={@table}/> }
  </section>
}

view ResultCell(row: ResultRow, field: Str, unit: Str) {
  match (field, row.value) {
    ("release", _) => <a class="row-link" href="/releases/{row.id}">{row.release}</a>
    ("answer", _) => "{target_text(row.target, unit)}"
    ("value", none) => <span class="danger">"Missing"</span>
    ("value", some(value)) => "{value}"
    ("step", _) => "{row.step}"
    ("offset", some(value)) => "{value.minus(row.target.answer).signed()}"
    ("used", some(value)) => <Gauge target={row.target} offset={value.minus(row.target.answer)}/>
    else => {}
  }
}
