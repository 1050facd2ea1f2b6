.steps { display: grid; gap: .4rem; margin: 0; padding: 0; list-style: none }
.steps > :global(li) { padding: .55rem .75rem; border: 1px solid var(--border); border-radius: var(--radius) }
.left-out > li { border-style: dashed }
.step { display: flex; flex: 1; align-items: center; gap: .75rem; min-width: 0 }
.step time { font-variant-numeric: tabular-nums }
.step-text { display: flex; flex: 1; flex-wrap: wrap; align-items: center; gap: .2rem 1rem; min-width: 0 }
.step-text > p { margin: 0; overflow-wrap: anywhere }
.step-text > p:first-child { flex-grow: 1 }
.step-text .muted { white-space: nowrap }

.wants { display: flex; flex-wrap: wrap; gap: .25rem }
.want { padding: 0 .5rem; border: 1px solid var(--lane); border-radius: 1rem; color: var(--lane); font-size: .75rem; font-weight: 500 }
.want.is-essential { background: var(--lane); color: var(--on-lane); print-color-adjust: exact }
.lock { display: grid; flex: none; place-items: center; width: 1.75rem }

@media (width < 36rem) {
  .step { gap: .5rem }
  .step-text > p:first-child { flex-basis: 100% }
  .step > :global(.task-icon) { display: none }
}
