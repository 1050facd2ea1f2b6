.site-cards {
  display: grid;
  grid-template-columns: repeat(auto-fill, minmax(min(22rem, 100%), 1fr));
  gap: 1.25rem;
  padding: 0;
  list-style: none;
}

.site-card { position: relative; display: flex; flex-direction: column; gap: .5rem; padding: 0 1.25rem 1rem; overflow: hidden; overflow-wrap: anywhere }
.site-card:hover { border-color: var(--primary) }
.site-card > :global(*) { margin: 0 }
.site-card > .picture { height: 8rem; margin: 0 -1.25rem .5rem }
.site-card h2 { font-size: 1.25rem }
.site-card h2 a { color: inherit; text-decoration: none }

/* The whole card is the link. */
.site-card h2 a::after { content: ""; position: absolute; inset: 0 }
.about { flex: 1 }
.progress { display: flex; align-items: center; justify-content: space-between; gap: .5rem; padding-top: .5rem }
.progress > span { font-weight: 500; white-space: normal }
.progress small { white-space: nowrap }
