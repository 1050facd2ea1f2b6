.partners { display: grid; gap: 1rem; margin: 0; padding: 0; list-style: none }
.partner { display: grid; grid-template-columns: minmax(0, 1fr); gap: .9rem }
.partner-heading { display: flex; align-items: center; gap: .75rem }
.who { flex: 1; min-width: 0; overflow-wrap: anywhere }
.who > * { margin: 0 }
.who h3 { font-size: 1.1rem }
.saving { color: var(--muted-foreground); font-size: .8rem; line-height: 1.2; text-align: end }
.saving strong { display: block; color: var(--lane); font-size: 1.5rem; white-space: nowrap }
.saving.is-nothing strong { color: inherit }
.last-word { display: flex; max-width: none; margin: 0; align-items: center; gap: .5rem; padding: .4rem .7rem; border-radius: var(--radius); background: var(--muted) }
.last-word span { overflow: hidden; text-overflow: ellipsis; white-space: nowrap }
.others { margin-top: 0 }
.others small { white-space: normal }
