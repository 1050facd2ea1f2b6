.choices { margin: 0; padding-block: .25rem; list-style: none }
.choices > li { display: flex; flex-wrap: wrap; align-items: center; gap: .5rem .75rem; padding-block: .7rem }
.choices > li + li { border-top: 1px solid var(--border) }
.choice-text { display: grid; flex: 1 1 10rem; min-width: 0; overflow-wrap: anywhere }

/* Three radio buttons, drawn as one control. */
.needs { display: grid; grid-template-columns: repeat(3, 1fr); width: 17rem; padding: 2px; border-radius: var(--radius); background: var(--muted) }
.needs label {
  position: relative;
  display: block;
  padding: .35rem 0;
  border-radius: calc(var(--radius) - 2px);
  color: var(--muted-foreground);
  font-weight: 500;
  text-align: center;
}
.needs input { position: absolute; inset: 0; width: 100%; height: 100%; margin: 0; opacity: 0; cursor: pointer }
.needs label:has(:focus-visible) { outline: 2px solid var(--ring) }
.needs .need-skip:has(:checked) { background: var(--card); color: var(--foreground) }
.needs .need-optional:has(:checked) { background: var(--optional); color: var(--foreground) }
.needs .need-essential:has(:checked) { background: var(--primary); color: var(--primary-foreground) }

.budget-bar { display: flex; height: .9rem; overflow: hidden; border-radius: 1rem; background: var(--muted) }
.budget-bar span { flex: none; transition: width .2s }
.budget-bar .essential { background: var(--primary) }
.budget-bar .optional { background: var(--optional) }
.budget-bar .over { background: var(--destructive) }
.budget { display: grid; gap: .25rem; margin: 0 }
.budget > div { display: flex; align-items: baseline; justify-content: space-between }
.budget dd { margin: 0; font-weight: 600 }
footer { display: flex; flex-wrap: wrap; justify-content: end; gap: .5rem }

@media (width >= 60rem) {
  form { position: sticky; top: 4.5rem }
}

@media (width < 36rem) {
  .needs { width: 100% }
}
