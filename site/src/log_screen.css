.entry { overflow-wrap: anywhere }
.entry h2 { font-size: 1.1rem }
.entry .names { color: var(--foreground); font-weight: 500 }
.logged-steps { display: grid; gap: .6rem; margin: 0; padding: 0; list-style: none }
.logged-steps > li { display: flex; align-items: center; gap: .75rem }
.outcome { display: inline-flex; flex: none; align-items: center; gap: .35rem; min-width: 5.5rem }
.note { white-space: pre-line }

@media (width < 36rem) {
  .logged-steps :global(.task-icon) { display: none }
}
