// The table of reference cases.
import fields
import icons { Icon }
import extra/data_table { DataTable, column }
import ../../share/number { Number }
import ../../share/target { Target }
import ../../src/account
import ../../src/case_reports { CaseSummary }
import ../../src/condition { Condition }
import ./case_forms { NewCaseDialog }
import ./figures { ConditionBadge, Gauge, condition_label, target_text, with_unit }
import ./layout { Shell }

// `used` and `status` are what the table sorts and filters by.
data CaseRow {
  id: Text,
  name: Text,
  area: Text,
  unit: Text,
  target: Target,
  latest: Number?,
  used: F64?,
  status: Text,
  condition: Condition,
  is_in_use: Bool,
}

CaseRow is fields.Fields

fn row_of(case: CaseSummary) -> CaseRow {
  CaseSummary { id, details, target, is_in_use, drift } = case
  CaseRow {
    id,
    name: details.name,
    area: details.area,
    unit: details.unit,
    target,
    latest: drift.latest,
    used: drift.latest.map(_ => target.tolerances_in(drift.offset) else F64.max_value()),
    status: if is_in_use { condition_label(drift.condition) } else { "Retired" },
    condition: drift.condition,
    is_in_use,
  }
}

view CasesScreen() at "/cases" in Shell {
  live me = await Server.account.me()
  live summaries = await Server.case_reports.list()
  live columns = [
    column("name", "Case", cell_class: "wrap"),
    column("area", "Area", filter: true),
    column("answer", "Checked answer", numeric: true, has_data: false),
    column("result", "Latest result", numeric: true, has_data: false),
    column("used", "Tolerance used", searchable: false),
    column("status", "Status", filter: true),
  ]
  live table = data_table.table(@summaries.map(row_of), row => row.id, @columns)
  var is_adding = false

  <title>"Reference cases"</title>
  <header>
    <hgroup>
      <h1>"Reference cases"</h1>
      <p>
        "Calculations that an architect has checked by hand. Every release has to match them all."
      </p>
    </hgroup>
    if @me.may_define_cases {
      <button class="primary" on.click={@is_adding = true}>
        <Icon name={icons.plus}/>"New case"
      </button>
    }
  </header>
  <DataTable table={@table} label="Reference cases" empty="No architect has defined a case yet.">
    view cell(row, field) { <CaseCell row={row} field={field}/> }
  </DataTable>
  if @is_adding { <NewCaseDialog on.close={@is_adding = false}/> }
}

view CaseCell(row: CaseRow, field: Str) {
  match field {
    "name" => <a class="row-link" href="/cases/{row.id}">{row.name}</a>
    "area" => "{row.area}"
    "answer" => "{target_text(row.target, row.unit)}"
    "result" => if row.latest is some(latest) { {with_unit("{latest}", row.unit)} }
    "used" => if row.latest is some(latest) {
      <Gauge target={row.target} offset={latest.minus(row.target.answer)}/>
    }
    else => <ConditionBadge condition={row.condition} is_in_use={row.is_in_use}/>
  }
}
