ol { display: grid; gap: .6rem; max-height: 22rem; margin: 0; padding: 0; overflow-y: auto; list-style: none }
li { display: flex; align-items: baseline; justify-content: space-between; gap: 0 .5rem; color: var(--muted-foreground); font-size: .8rem }
li p { margin: 0; overflow-wrap: anywhere }
li small { flex: none; font-size: .75rem }

.is-message { flex-direction: column; align-items: start; color: var(--foreground); font-size: inherit }
.is-message p { max-width: 90%; padding: .4rem .7rem; border-radius: .8rem; background: var(--muted) }
.is-message.is-mine { align-items: end }
.is-message.is-mine p { background: color-mix(in oklab, var(--primary) 16%, var(--card)) }

form { display: grid; grid-template-columns: minmax(0, 1fr) auto; align-items: start; gap: .5rem }
form input { width: 100% }
