.my-list { overflow-wrap: anywhere }
.marked h3 { color: var(--muted-foreground); font-size: .8rem; letter-spacing: .02em }
.marked ul { margin: .25rem 0 0; padding: 0; list-style: none }
.marked li { display: flex; justify-content: space-between; gap: 1rem; padding-block: .15rem }
.marked li span { white-space: nowrap }
