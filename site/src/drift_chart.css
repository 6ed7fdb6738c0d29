.chart { padding-top: 1.1rem; padding-right: .25rem; font-size: .75rem; direction: ltr }
svg { display: block; width: 100%; height: 19rem; overflow: visible }
.small-chart { font-size: .6875rem }
.small-chart svg { height: 7.5rem }

text { fill: var(--muted-foreground); text-anchor: middle; font-variant-numeric: tabular-nums }
.tick, .near-edge { text-anchor: end }
.band { fill: var(--band); shape-rendering: crispEdges }
.limit { stroke: var(--band-edge); shape-rendering: crispEdges }
.answer { stroke: var(--input); shape-rendering: crispEdges }
.revision { stroke: var(--muted-foreground); stroke-dasharray: 2 3 }
.step { fill: var(--step) }
.trail { stroke: var(--chart-1); stroke-width: 2.5; stroke-linecap: round }
.broken { stroke-width: 1.5; stroke-dasharray: 2 5 }
.mark { fill: var(--chart-1); stroke: var(--card); stroke-width: 1.5; r: 5px }
.mark.outside { fill: var(--destructive); r: 6px }
.small-chart .trail { stroke-width: 2 }
.small-chart .mark { r: 3.5px }
.small-chart .mark.outside { r: 4.5px }
.crowded .mark, .crowded .mark.outside { r: 2.5px; stroke: none }
.symbol { fill: var(--chart-1); font-weight: 700; font-size: 1.1em }
.symbol.outside, .symbol.missing { fill: var(--destructive) }
.hover { fill: transparent }
.hover:hover { fill: color-mix(in oklab, var(--foreground) 5%, transparent) }

/* A name is centered on its point as far as its slot allows, and is cut short if it's wider than that. */
.releases { container-type: inline-size; position: relative; height: 1.6rem }
.release {
  position: absolute; top: .2em; max-width: calc(var(--right) - var(--left));
  translate: clamp(var(--left), var(--point) - 50%, var(--right) - 100%);
  overflow: hidden; text-overflow: ellipsis; white-space: nowrap;
  color: var(--muted-foreground); font-variant-numeric: tabular-nums;
}

.legend { display: flex; flex-wrap: wrap; gap: .25rem 1.25rem; margin: 0; padding: 0; list-style: none }
.legend li { display: flex; align-items: center; gap: .45rem; margin: 0; font-size: .8125rem; color: var(--muted-foreground) }
.key-trail { width: 1.25rem; height: 3px; border-radius: 2px; background: var(--chart-1) }
.key-step { width: .55rem; height: .85rem; background: var(--step) }
.key-band { width: 1.25rem; height: .85rem; background: var(--band); border-block: 1px solid var(--band-edge) }

@media (max-width: 48rem) {
  svg { height: 14rem }
}
