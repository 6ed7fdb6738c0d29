// A release that has been judged: one of its verdicts, and the list of them all.
import calls { Seen }
import icons { Icon }
import extra/data_table
import widgets/dialog
import ../../share/number { Number }
import ../../share/sheet { Sheet }
import ../../src/judging
import ../../src/release { Retrial }
import ../../src/release_reports { Correction, ShownOccasion, ShownRelease, ShownVerdict }
import ../../src/verdict { LeftOut }
import ./figures { OutcomeBadge, TargetText, byline_text, coverage_text, outcome_tone }
import ./release_forms { CorrectResultDialog }
import ./result_rows {
  ResultCell, ResultColumn, ResultRow, figures_width, result_columns, result_rows,
}
import ./sources { SourceCell, SourceCounts, SourceDialog }

pub view JudgedRelease(release: ShownRelease, verdict: ShownVerdict, may_edit: Bool) {
  is_standing = verdict.number == release.verdicts.size

  <div class="alert notice {outcome_tone(verdict.passed)}">
    <p role="status">
      <strong>
        if verdict.passed { "Passed." } else { "Failed." }
      </strong>
      " {coverage_text(verdict.sheet.tally(), verdict.left_out.size)} Recorded by {byline_text(verdict.byline)}."
    </p>
    if not is_standing {
      <a href="/releases/{release.id}">
        "This verdict has been replaced. See the one that stands."
      </a>
    } else if may_edit and release.may_be_judged_again {
      <button on.click={await judge_again(release)}>"Judge against today's answers"</button>
    }
  </div>
  <VerdictTable release={release} verdict={verdict} may_correct={may_edit and is_standing}/>
  if not verdict.left_out.is_empty() { <LeftOutList cases={verdict.left_out}/> }
  if release.verdicts.size > 1 {
    <VerdictList release={release} shown_number={verdict.number}/>
  }
}

fn judge_again(release: ShownRelease) {
  (sheet, left_out_count) = (release.todays_sheet, release.todays_left_out_count)
  is_sure = await dialog.confirm(
    "Judge these results against today's answers?",
    detail: "{coverage_text(sheet.tally(), left_out_count)} The earlier verdict stays in the log.",
    accept: if sheet.passes() { "Record a pass" } else { "Record a fail" },
    is_destructive: not sheet.passes(),
  )

  // allow(unchecked-edit): This is just what the question described.
  if is_sure {
    await Server.judging.judge_again(release.id, Seen.of(Retrial { sheet, left_out_count }))
  }
}

view VerdictTable(release: ShownRelease, verdict: ShownVerdict, may_correct: Bool) {
  live columns = result_columns("Judged against")
    + (if may_correct { [data_table.actions_column("Correct")] } else { [] })
  live rows = failures_first(result_rows(verdict.sheet, release.previous, release.sources))
  live table = data_table.table(@rows, row => row.case_id, @columns, is_paged: false)
  var correcting: Text? = none
  var tracing: ResultRow? = none

  <SourceCounts rows={@rows}/>
  <data_table.Table
    table={@table}
    label="Results"
    class="results release-results"
    style.--figures-width={figures_width(@rows, release.todays_sheet)}
  >
    view cell(row, field) {
      match ResultColumn.from_name(field) {
        some(:origin) => <SourceCell row={row} on.show={@tracing = row}/>
        some(kind) => {
          <ResultCell row={row} kind={kind}/>
          if kind is :answer { <RevisedSince row={row} today={release.todays_sheet}/> }
        }
        none => <CorrectButton row={row} on.press={@correcting = row.case_id}/>
      }
    }
  </data_table.Table>
  if @tracing is some(row) { <SourceDialog row={row} on.close={@tracing = none}/> }
  if @correcting is some(case_id) and verdict.sheet.standard_for(case_id) is some(standard) {
    <CorrectResultDialog
      release_id={release.id}
      verdict={verdict}
      standard={standard}
      on.close={@correcting = none}
    />
  }
}

view CorrectButton(row: ResultRow, on.press) {
  <button
    class="ghost icon small"
    aria-label="Correct {row.name}"
    data-tip="Correct this result"
    on.click={on.press()}
  >
    <Icon name={icons.pencil}/>
  </button>
}

fn failures_first(rows: [ResultRow]) -> List<ResultRow> {
  rows.sorted_by(row => row.value is some(value) and row.target.accepts(value))
}

view RevisedSince(row: ResultRow, today: Sheet) {
  if today.standard_for(row.case_id) is some(standard) and standard.target != row.target {
    <small class="muted">" now "<TargetText target={standard.target} unit={row.unit}/></small>
  }
}

view LeftOutList(cases: List<LeftOut>) {
  <section>
    <h2>"Retired cases that this verdict left out"</h2>
    <ul class="list left-out">
      for case in cases {
        <li>
          <div>
            <a class="quiet-link prose" href="/cases/{case.case_id}">
              <strong>{case.name}</strong>
            </a>
            <small class="prose">{case.reason}</small>
            <small>"Retired by {byline_text(case.retired)}"</small>
          </div>
        </li>
      }
    </ul>
  </section>
}

view VerdictList(release: ShownRelease, shown_number: Int) {
  <section>
    <h2>"Every verdict on this release"</h2>
    <ul class="list verdicts">
      for verdict in release.verdicts.reversed() {
        <li>
          <div>
            <span class="prose">{occasion_text(verdict.occasion)}</span>
            <small>{byline_text(verdict.byline)}</small>
          </div>
          if verdict.number == shown_number {
            <span class="muted">"Shown above"</span>
          } else if verdict.number == release.verdicts.size {
            // With its number in the address, the screen would stay on it once it was replaced.
            <a href="/releases/{release.id}">"Show verdict {verdict.number}"</a>
          } else {
            <a href="/releases/{release.id}?verdict={verdict.number}">
              "Show verdict {verdict.number}"
            </a>
          }
          <OutcomeBadge passed={verdict.passed}/>
        </li>
      }
    </ul>
  </section>
}

fn occasion_text(occasion: ShownOccasion) -> Text {
  match occasion {
    :first => "First verdict"
    :judged_again => "Judged again after the reference cases changed"
    :corrected(Correction { case_name, was, now, reason }) =>
      "Corrected {case_name} from {result_text(was)} to {result_text(now)}: {reason}"
  }
}

fn result_text(value: Number?) -> Text { value.map(it => "{it}") else "no result" }
