// A release's results, a row for each case. An open release and a verdict draw them alike.
import fields
import extra/data_table { Column, column }
import ../../share/number { Number }
import ../../share/sheet { Sheet, Standard }
import ../../share/target { Target }
import ../../src/release_reports { PreviousResult, ShownSource }
import ./figures { Gauge, TargetText, target_halves, widest }

pub data ResultRow {
  case_id: Text,
  name: Text,
  unit: Text,
  target: Target,
  value: Number?,
  previous: Number?,
  previous_release: Text,
  source: ShownSource?,
}

pub ResultRow is fields.Fields

// `previous` and `sources` are by case id.
pub fn result_rows(
  sheet: Sheet,
  previous: Map<Text, PreviousResult>,
  sources: Map<Text, ShownSource>,
) -> List<ResultRow> {
  sheet.standards.map(standard => {
    Standard { case_id, name, unit, target, .. } = standard
    ResultRow {
      case_id,
      name,
      unit,
      target,
      value: sheet.results.get(case_id),
      previous: previous.get(case_id)?.value,
      previous_release: previous.get(case_id)?.release else "",
      source: sources.get(case_id),
    }
  })
}

// The room that the five columns of numbers need together, in ems. A verdict also shows any answer
// that has been revised since, so `today` counts too.
pub fn figures_width(rows: [ResultRow], today: Sheet) -> F64 {
  targets = rows.flat_map(row => target_halves(row.target, row.unit))
    + today.standards.flat_map(it => target_halves(it.target, it.unit))
  widest(rows.filter_map(row => "{try row.value}"))
    + widest(rows.filter_map(row => "{try row.previous}"))
    + widest(rows.filter_map(row => (try row.value).minus(try row.previous).signed()))
    + widest(targets)
    + widest(rows.filter_map(row => (try row.value).minus(row.target.answer).signed()))
}

// The table's columns, from left to right. Each one's name is its field in the table.
pub type ResultColumn = name | value | origin | previous | step | answer | offset | used

// A grid's cursor knows its column only by that column's position.
pub fn ResultColumn.at(position: Size) -> ResultColumn { ResultColumn.all[position] }
pub fn ResultColumn.position(self) -> Size { Size(Int(self)) }

// Sorting is off, since a column of numbers that's pasted in has to meet the cases in their order.
pub fn result_columns(answer_label: Str) -> List<Column> {
  ResultColumn.all.map(it => match it {
    :name => column(it.name, "Case", sortable: false, cell_class: "wrap")
    :value => column(it.name, "Result", sortable: false, numeric: true, cell_class: "result-cell")
    :origin => column(it.name, "Source", cell_class: "source-cell", has_data: false)
    :previous => column(it.name, "Previous", sortable: false, numeric: true, cell_class: "figure")
    :step => column(it.name, "From previous", numeric: true, cell_class: "figure", has_data: false)
    :answer => column(it.name, answer_label, numeric: true, cell_class: "figure", has_data: false)
    :offset => column(it.name, "From answer", numeric: true, cell_class: "figure", has_data: false)
    :used => column(it.name, "Tolerance used", numeric: true, has_data: false)
  })
}

// A grid is one stop for the Tab key, so the links in it aren't.
pub view ResultCell(row: ResultRow, kind: ResultColumn, is_in_grid: Bool = false) {
  match (kind, row.value, row.previous) {
    (:name, _, _) => <a
      class="quiet-link"
      href="/cases/{row.case_id}"
      tabindex={if is_in_grid { -1 } else { 0 }}
    >
      {row.name}
    </a>
    (:answer, _, _) => <TargetText target={row.target} unit={row.unit}/>
    (:previous, _, some(previous)) => <span
      class="muted"
      data-tip="In release {row.previous_release}"
    >
      "{previous}"
    </span>
    (:value, none, _) => <span class="result"></span>
    (:value, some(value), _) => <span class="result" class.danger={not row.target.accepts(value)}>
      "{value}"
    </span>
    (:step, some(value), some(previous)) => "{value.minus(previous).signed()}"
    (:offset, some(value), _) => "{value.minus(row.target.answer).signed()}"
    (:used, some(value), _) => <Gauge target={row.target} offset={value.minus(row.target.answer)}/>
    (:used, none, _) => <span class="badge warning">"No result"</span>
    else => {}
  }
}
