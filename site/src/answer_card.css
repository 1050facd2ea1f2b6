.answers.is-agreed { border-color: var(--success); background: color-mix(in oklab, var(--success) 7%, var(--card)) }
.answers > ul { display: grid; gap: .4rem; margin: 0; padding: 0; list-style: none }
.answers > ul > li { display: flex; justify-content: space-between; gap: 1rem; overflow-wrap: anywhere }
.answers > ul span { display: inline-flex; align-items: center; gap: .35rem; white-space: nowrap }
.changes { padding: .75rem; border-radius: var(--radius); background: color-mix(in oklab, var(--warning) 12%, var(--card)) }
.changes h3 { font-size: .9rem }
.changes ul { margin: .25rem 0 0; padding-inline-start: 1.1rem; overflow-wrap: anywhere }
