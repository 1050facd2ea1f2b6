.notices { display: grid; gap: .5rem; margin-bottom: 1.5rem; padding: 0; list-style: none }
.notices > li {
  --tone: var(--primary);
  display: flex;
  flex-wrap: wrap;
  align-items: center;
  gap: .5rem .75rem;
  padding: .6rem .75rem;
  border: 1px solid color-mix(in oklab, var(--tone) 35%, var(--card));
  border-radius: var(--radius);
  background: color-mix(in oklab, var(--tone) 7%, var(--card));
}
.notices > .is-setback { --tone: var(--warning) }
.notices :is(a, button) { border: 1px solid var(--border); background: var(--card) }

/* A long message is cut short here. The plan's own screen has all of it. */
.notices p {
  display: -webkit-box;
  flex: 1 1 14rem;
  max-width: none;
  margin: 0;
  overflow: hidden;
  overflow-wrap: anywhere;
  -webkit-box-orient: vertical;
  -webkit-line-clamp: 3;
}
.notices > .is-whole p { display: block }
