.answers.is-agreed { border-color: var(--success); background: color-mix(in oklab, var(--success) 7%, var(--card)) }
.answers > ul { display: grid; gap: .4rem; margin: 0; padding: 0; list-style: none }
.answers > ul > li { display: flex; justify-content: space-between; gap: 1rem; overflow-wrap: anywhere }
.answers > ul span { display: inline-flex; align-items: center; gap: .35rem; white-space: nowrap }
