.target > span { white-space: nowrap }
.gauge { display: inline-grid; grid-template-columns: 5.25rem auto; align-items: center; gap: .6rem; font-variant-numeric: tabular-nums }
.gauge-figure { min-width: 2.75rem; text-align: end }
.gauge-track {
  position: relative; height: .5rem; border-radius: 2px;
  background:
    linear-gradient(var(--input), var(--input)) center / 1px 100% no-repeat,
    linear-gradient(var(--band-edge), var(--band-edge)) center / 66.7% 100% no-repeat,
    var(--secondary);
}
.gauge-mark {
  position: absolute; top: 50%; translate: -50% -50%; width: .7rem; height: .7rem;
  border-radius: 50%; background: var(--chart-1); box-shadow: 0 0 0 1.5px var(--background);
}
.outside .gauge-mark { background: var(--destructive) }
.outside .gauge-figure { color: var(--destructive); font-weight: 600 }
