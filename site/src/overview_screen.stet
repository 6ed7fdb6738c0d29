// The first screen: where the newest release stands, and a chart of every case.
import icons { Icon }
import ../../src/account
import ../../src/case_reports { CaseSummary }
import ../../src/overview
import ../../src/release_reports { ReleaseSummary }
import ./drift_chart { ChartLegend, DriftChart }
import ./drift_shares { OverallShares, card_shares_text }
import ./figures {
  ConditionBadge, outcome_label, outcome_tone, tally_text, tolerance_used_text, with_unit,
}
import ./layout { Shell }
import ./plot { plot_of }
import ./release_forms { LogReleaseButton }
import ./welcome { FirstSteps }

view OverviewScreen() at "/" in Shell {
  live me = await Server.account.me()
  live log = await Server.overview.get()
  live judged = @log.releases.first_where(release => release.passed is not none)

  <title>"Overview"</title>
  <header>
    <hgroup>
      if @judged is some(release) {
        <h1>
          "Release {release.label.name} {if release.passed == true { "passed" } else { "failed" }}"
        </h1>
        <p>"{tally_text(release.tally)}."</p>
      } else {
        <h1>"No release has been judged yet"</h1>
      }
    </hgroup>
    if @me.may_log_releases { <LogReleaseButton newest={@log.releases.first()}/> }
  </header>
  if @judged is none {
    <FirstSteps me={@me} case_count={@log.cases.size}/>
  } else {
    <div class="columns">
      <section>
        <h2>"Where things stand"</h2>
        <Conditions cases={@log.cases}/>
        <RecentReleases releases={@log.releases}/>
      </section>
      <OverallShares log={@log}/>
    </div>
    <section>
      <header><h2>"Every case, most urgent first"</h2><ChartLegend/></header>
      <ul class="case-cards">
        for case in @log.cases { <CaseCard case={case}/> }
      </ul>
    </section>
  }
}

view Conditions(cases: List<CaseSummary>) {
  live failing = cases.count(case => case.drift.condition is :outside | :missing)
  live at_risk = cases.count(case => case.drift.condition is :near_limit | :creeping)
  live steady = cases.count(case => case.drift.condition is :steady)

  <dl class="conditions">
    <div><dt>"Out of tolerance or missing"</dt><dd class.danger={@failing > 0}>{@failing}</dd></div>
    <div><dt>"Creeping or near the limit"</dt><dd class.warning={@at_risk > 0}>{@at_risk}</dd></div>
    <div><dt>"Steady"</dt><dd>{@steady}</dd></div>
  </dl>
}

// Oldest first, as the charts are.
view RecentReleases(releases: List<ReleaseSummary>) {
  <h3>"Recent releases"</h3>
  <ol class="recent">
    for release in releases[..min(12, releases.size)].reversed() {
      <li>
        <a
          class="badge {outcome_tone(release.passed)}"
          href="/releases/{release.id}"
          aria-label="{release.label.name}: {outcome_label(release.passed)}"
          data-tip="{outcome_label(release.passed)}: {tally_text(release.tally)}"
        >
          match release.passed {
            some(true) => <Icon name={icons.check}/>
            some(false) => <Icon name={icons.x}/>
            none => <Icon name={icons.pencil}/>
          }
          {release.label.name}
        </a>
      </li>
    }
  </ol>
}

view CaseCard(case: CaseSummary) {
  CaseSummary { id, details, target, drift, .. } = case

  <li>
    <a class="card case-card" href="/cases/{id}" aria-label={details.name}>
      <div class="case-heading">
        <h3>{details.name}</h3><ConditionBadge condition={drift.condition}/>
      </div>
      if drift.latest is none {
        <p class="muted">"No release has a result for this case yet."</p>
      } else {
        <p class="case-drift">
          <strong>{with_unit(drift.offset.signed(), details.unit)}</strong>
          " from the answer, {tolerance_used_text(drift.offset, target)} of the tolerance"
        </p>
        <DriftChart
          plot={plot_of(drift, target, :as_judged)}
          unit={details.unit}
          label="{details.name}, release by release"
          is_small={true}
        />
        <p class="muted footnote">{card_shares_text(drift)}</p>
      }
    </a>
  </li>
}
