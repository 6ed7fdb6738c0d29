@import "stet/look";

/* The build works out the page's colors from this one, a drawing office's blue. */
@palette { color: #175d9c; gray: cool }

:root {
  --band: color-mix(in oklab, var(--success-mark) 11%, transparent);
  --band-edge: color-mix(in oklab, var(--success-mark) 38%, transparent);
  --step: color-mix(in oklab, var(--muted-foreground) 48%, transparent);
}

h1 .badge { margin-inline-start: .75rem; vertical-align: middle; font-size: .8125rem; letter-spacing: 0 }
figure.card { margin: 1.75rem 0 0 }

/* A case's figures are never split. Long ones get smaller type, and below 1rem, fewer columns. */
.stats { grid-template-columns: repeat(auto-fit, minmax(min(100%, max(9rem, var(--figure-width) * 1rem)), 1fr)) }
.stats dt + dd { container-type: inline-size; font-size: clamp(1.25rem, 2.3vw, 1.875rem) }
.stats dt + dd span { font-size: min(1em, 100cqi / var(--figure-width)); letter-spacing: -.025em; white-space: nowrap }
.stats dd { overflow-wrap: anywhere }

/* On a phone these rows are cards, whose labels and margins take 10rem. */
.case-results td { font-size: min(1em, (100vw - 10rem) / var(--figure-width)) }

.prose { max-width: 46rem; white-space: pre-line; overflow-wrap: anywhere }
.notice { display: flex; flex-wrap: wrap; align-items: center; justify-content: space-between; gap: .75rem }

.quiet-link { color: inherit; text-decoration: none }
.quiet-link:hover { text-decoration: underline }
.footnote { font-size: .8125rem }

/* A long table's columns are equally wide, which would cut numbers short. */
.results table { table-layout: auto }
.result { font-weight: 600 }
.result-grid { max-height: 70vh }
.result-grid td:first-child, .result-grid th:first-child { padding-block: .3rem; padding-inline-start: .5rem }
.editable .result-cell { width: 10rem; min-width: 8rem; cursor: text }
.editable .result {
  display: block; min-height: 1.75rem; padding-inline: .5rem; line-height: 1.65rem;
  border: 1px solid var(--input); border-radius: .3rem; background: var(--card);
}

/* So that long numbers fit at 1280 pixels, the names, answers and gauges give way first, and then
   the size of the digits. 44rem is what the other columns leave for them. */
@media (min-width: 60rem) {
  .release-results :is(th, td) { white-space: normal }
  .release-results :is(th, td):not(:first-child) { padding-inline: .4rem }
  .release-results :is(th, td).source-cell { padding-inline-start: 1rem }
  .release-results td.wrap { min-width: 7rem; padding-inline-end: .4rem; overflow-wrap: anywhere }
  .release-results td:is(.result-cell, .figure) { font-size: min(1em, 44rem / var(--figures-width)) }
  .release-results .figure small { font-size: .93em }
  .release-results .gauge { grid-template-columns: minmax(2rem, 5.25rem) auto }
}

.source { display: grid; grid-template-columns: auto 1fr; gap: .5rem 1.25rem; margin-block: 1rem }
.source dt { color: var(--muted-foreground); white-space: nowrap }
.source :is(dt, dd) { margin: 0; overflow-wrap: anywhere }

.run-file { padding-block: 1.25rem }
.run-text { min-height: 12rem; max-height: 50vh; font-family: ui-monospace, monospace }
.remarks { margin: 0; padding: 0; list-style: none; overflow-wrap: anywhere }
.remarks li { margin: 0; padding-block: .3rem }
@media screen { .remarks { max-height: 40vh; overflow-y: auto } }

.shares { display: grid; gap: .85rem; padding: 0; list-style: none }
.share { display: grid; grid-template-columns: auto 1fr auto; gap: .25rem .6rem; align-items: baseline; margin: 0 }
.share a { font-weight: 600; text-decoration: none }
.share small { overflow: hidden; text-overflow: ellipsis; white-space: nowrap }
.share-figure { font-size: .875rem; font-variant-numeric: tabular-nums }
.share-bar { grid-column: 1 / -1; min-width: 3px; height: .4rem; border-radius: 2px; background: var(--step) }
.share.main .share-bar { background: var(--chart-1) }

.form-dialog { width: 34rem }
.form-dialog footer { justify-content: end }
.pair { display: grid; grid-template-columns: 1fr 1fr; gap: 1rem; align-items: start }
.range-preview { padding: .5rem .75rem; border-radius: var(--radius); background: var(--muted); font-size: .875rem }

.account-link { display: flex; align-items: center; gap: .5rem; color: inherit; text-decoration: none }
.account-link span:has(small) { line-height: 1.15; font-size: .875rem }
.account-link small { display: block; color: var(--muted-foreground); text-transform: capitalize }
.person { display: inline-flex; align-items: center; gap: .6rem }
.short-form { max-width: 26rem }
.refusal { max-width: 30rem; margin: 16vh auto 0; padding-inline: 1rem; justify-items: center; align-items: center; text-align: center }
.refusal svg { width: 2.25rem; height: 2.25rem; color: var(--primary-text) }
.refusal h1 { font-size: 1.25rem }

.sign-in { width: 100%; max-width: 24rem; margin-inline: auto }
.signed-out { visibility: hidden }
.sign-in-again { width: 26rem; border: 0; background: none; box-shadow: none }
.sign-in-again[open] { display: grid; gap: 1rem }
.sign-in-again > .row { order: -1 }
.sign-in-again::backdrop { background: var(--background) }
fieldset[name=code] { display: contents }
