.conditions { display: flex; gap: 1rem 2.25rem; margin-block: .75rem 1.5rem }
.conditions div { display: flex; flex-direction: column-reverse; justify-content: flex-end }
.conditions dt { margin: 0; font-size: .8125rem; font-weight: 400; color: var(--muted-foreground) }
.conditions dd { margin: 0; font-size: 2.25rem; font-weight: 700; line-height: 1.15 }

.recent { display: flex; flex-wrap: wrap; gap: .4rem; padding: 0; list-style: none }
.recent li { margin: 0 }
.recent a { padding: .3rem .55rem; font-size: .875rem; font-weight: 600; text-decoration: none }

.case-cards {
  display: grid; grid-template-columns: repeat(auto-fill, minmax(min(21rem, 100%), 1fr)); gap: 1rem;
  padding: 0; list-style: none;
}
.case-cards > li { display: grid; margin: 0; min-width: 0 }
.case-card { display: flex; flex-direction: column; gap: .25rem; min-width: 0; padding: 1rem; color: inherit; text-decoration: none }
.case-card:hover { border-color: var(--ring) }
.case-card p, .case-card h3 { margin: 0; overflow-wrap: anywhere }
.case-heading { display: flex; align-items: start; justify-content: space-between; gap: .5rem }
.case-heading h3 { font-size: .9375rem }
.case-heading :global(.badge) { flex: none }
.case-card .case-drift { margin-bottom: auto; font-size: .8125rem; color: var(--muted-foreground) }
.case-drift strong { color: var(--foreground) }
