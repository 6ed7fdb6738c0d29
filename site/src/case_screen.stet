// One reference case: how far it has drifted, and every answer and retirement that it has had.
import calls
import icons { Icon }
import ../../src/account
import ../../src/case_reports { CaseSummary, RetirementEntry, ShownAnswer, ShownRetirement }
import ../../src/cases
import ./case_forms { EditCaseDialog, RetireDialog, ReviseAnswerDialog }
import ./case_results { CaseResults }
import ./drift_chart { ChartLegend, DriftChart }
import ./drift_shares { CaseShares }
import ./figures {
  ConditionBadge, byline_text, target_text, tolerance_used_text, widest, with_unit,
}
import ./layout { Shell }
import ./plot { Baseline, plot_of }

view CaseScreen(id: Text) at "/cases/{id}" in Shell {
  live me = await Server.account.me()
  live shown = await Server.case_reports.one(id)
  live case = @shown.summary

  <title>{@case.details.name}</title>
  <header>
    <hgroup>
      <h1>
        {@case.details.name}
        <ConditionBadge condition={@case.drift.condition} is_in_use={@case.is_in_use}/>
      </h1>
      <p class="prose">
        {[@case.details.area, @case.details.description]
          .filter(it => not it.is_blank())
          .join(" · ")}
      </p>
      if not @case.details.output_name.is_blank() {
        <p class="prose output-name">"Output name: "<code>{@case.details.output_name}</code></p>
      }
    </hgroup>
    if @me.may_define_cases { <ArchitectButtons case={@case}/> }
  </header>
  if @shown.retirement is some(retirement) {
    <RetiredNotice id={id} retirement={retirement} may_restore={@me.may_define_cases}/>
  }
  <CaseFigures case={@case}/>
  if @case.drift.points.is_empty() {
    <p class="empty">"The chart will start once a release has been judged on this case."</p>
  } else {
    <CaseChart case={@case}/>
  }
  <div class="columns">
    if @case.drift.latest is not none {
      <CaseShares drift={@case.drift} unit={@case.details.unit} notes={@shown.release_notes}/>
    }
    <AnswerHistory answers={@shown.answers} unit={@case.details.unit}/>
    if not @shown.retirements.is_empty() { <RetirementHistory entries={@shown.retirements}/> }
  </div>
  if not @case.drift.points.is_empty() {
    <CaseResults points={@case.drift.points} unit={@case.details.unit}/>
  }
}

type Change = edit_details | retire | revise

view ArchitectButtons(case: CaseSummary) {
  var open: Change? = none

  <div class="row">
    <button class="ghost" on.click={@open = :edit_details}>
      <Icon name={icons.pencil}/>"Edit"
    </button>
    if case.is_in_use {
      <button class="ghost" on.click={@open = :retire}><Icon name={icons.archive}/>"Retire"</button>
    }
    <button class="primary" on.click={@open = :revise}>"Revise answer"</button>
  </div>
  match @open {
    some(:edit_details) => <EditCaseDialog case={case} on.close={@open = none}/>
    some(:retire) => <RetireDialog case={case} on.close={@open = none}/>
    some(:revise) => <ReviseAnswerDialog case={case} on.close={@open = none}/>
    none => {}
  }
}

view RetiredNotice(id: Str, retirement: ShownRetirement, may_restore: Bool) {
  live decision = calls.deciding_on(retirement.byline.at)

  <div class="alert notice">
    <p>"Retired by {byline_text(retirement.byline)}: {retirement.reason}"</p>
    if may_restore {
      <button on.click={await Server.cases.restore(id, @decision.seen)}>"Bring it back"</button>
    }
  </div>
}

data Figure { key label: Text, amount: Text, remark: Text, is_outside: Bool = false }

fn figures_of(case: CaseSummary) -> List<Figure> {
  unit = case.details.unit
  var figures: List<Figure> = [
    Figure {
      label: "Checked answer",
      amount: with_unit("{case.target.answer}", unit),
      remark: "Passes from {case.target.range_text()}",
    },
  ]

  point = case.drift.points.last_where(it => it.value is not none) else return figures
  latest = point.value else return figures
  figures.push(Figure {
    label: "Latest result",
    amount: with_unit("{latest}", unit),
    remark: "In release {point.release}",
  })

  if point.step is some(step) {
    figures.push(Figure {
      label: "From the previous release",
      amount: with_unit(step.signed(), unit),
      remark: "{tolerance_used_text(step, case.target)} of the tolerance",
    })
  }

  figures.push(Figure {
    label: "From the checked answer",
    amount: with_unit(case.drift.offset.signed(), unit),
    remark: "{tolerance_used_text(case.drift.offset, case.target)} of the tolerance",
    is_outside: not case.target.accepts(latest),
  })

  figures
}

view CaseFigures(case: CaseSummary) {
  live figures = figures_of(case)
  live limits = case.target.range_text().words().map(word => Text(word))

  <dl class="stats" style.--figure-width={widest(@figures.map(it => it.amount) + @limits)}>
    for figure in @figures {
      <div>
        <dt>{figure.label}</dt>
        <dd><span>{figure.amount}</span></dd>
        <dd class.danger={figure.is_outside}>{figure.remark}</dd>
      </div>
    }
  </dl>
}

view CaseChart(case: CaseSummary) {
  var baseline = Baseline.as_judged

  <figure class="card">
    <figcaption class="notice">
      <ChartLegend/>
      if case.drift.points.any(point => point.target != case.target) {
        <div class="segmented" role="group" aria-label="Which answer to draw against">
          <button aria-pressed={@baseline is :as_judged} on.click={@baseline = :as_judged}>
            "As judged"
          </button>
          <button aria-pressed={@baseline is :today} on.click={@baseline = :today}>
            "Today's answer"
          </button>
        </div>
      }
    </figcaption>
    <DriftChart
      plot={plot_of(case.drift, case.target, @baseline)}
      unit={case.details.unit}
      label="Each release against the checked answer and the previous release"
    />
  </figure>
}

view AnswerHistory(answers: List<ShownAnswer>, unit: Str) {
  <section>
    <h2>"Checked answers"</h2>
    <ul class="list answers">
      for answer in answers {
        <li>
          <div>
            <strong>{target_text(answer.target, unit)}</strong>
            <small class="prose">{answer.basis}</small>
            <small>{byline_text(answer.byline)}</small>
          </div>
          if answer.number == answers.size {
            <span class="badge primary">"Current"</span>
          } else {
            <span class="badge">"Replaced"</span>
          }
        </li>
      }
    </ul>
  </section>
}

view RetirementHistory(entries: List<RetirementEntry>) {
  <section>
    <h2>"Retirements"</h2>
    <ul class="list retirements">
      for i, entry in entries key entries.size - i {
        <li>
          <div>
            match entry {
              :retired(ShownRetirement { reason, byline }) => {
                <strong>"Retired"</strong>
                <small class="prose">{reason}</small>
                <small>{byline_text(byline)}</small>
              }
              :brought_back(byline) => {
                <strong>"Brought back"</strong>
                <small>{byline_text(byline)}</small>
              }
            }
          </div>
        </li>
      }
    </ul>
  </section>
}
