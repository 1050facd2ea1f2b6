@import "stet/look";

/* The build works out the page's colors from this one. `stet doc PAGE-PARTS.look` has the other settings, and the classes. */
@palette { color: #0b6a94 }

.sign-in { width: 100%; max-width: 24rem; margin-inline: auto }
.signed-out { visibility: hidden }
.sign-in-again { width: 26rem; border: 0; background: none; box-shadow: none }
.sign-in-again[open] { display: grid; gap: 1rem }
.sign-in-again > .row { order: -1 }
.sign-in-again::backdrop { background: var(--background) }
fieldset[name=code] { display: contents }

dialog.confirm p { white-space: pre-line }

.account-link { display: flex; align-items: center; gap: .5rem; color: inherit; text-decoration: none }
.short-form { max-width: 28rem }
.field-pair { display: grid; grid-template-columns: 1fr 1fr; gap: 1rem }
.facts { display: flex; flex-wrap: wrap; gap: .25rem 1rem; color: var(--muted-foreground) }
.facts > span { display: inline-flex; align-items: center; gap: .35rem }
.back-link { display: inline-flex; align-items: center; gap: .25rem; justify-self: start; text-decoration: none }

:root { --optional: color-mix(in oklab, var(--primary) 32%, var(--card)) }

/* A main column with a narrower one beside it, which goes underneath on a small screen. */
.with-aside { display: grid; grid-template-columns: minmax(0, 1fr); align-items: start; gap: 1.5rem; max-width: none }
@media (width >= 60rem) {
  .with-aside { grid-template-columns: minmax(0, 1fr) 21rem }
}

/* Whose task it is. These colors mean the same on every screen. */
.lane-both { --lane: light-dark(#0b7a62, #43d1ae) }
.lane-first { --lane: light-dark(#1668b0, #74b9f5) }
.lane-second { --lane: light-dark(#b0520c, #f5ad62) }
:root { --on-lane: light-dark(#fff, #06202e) }

@media print {
  .screen-only, .back-link, .shell > header { display: none !important }
}
