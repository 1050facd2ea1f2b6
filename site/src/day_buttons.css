.day-buttons { display: flex; flex-wrap: wrap; justify-content: end; gap: .25rem }
.day-buttons > * { flex: none; margin: 0 }
:global(.day-picker) { text-align: start; white-space: normal; overflow-wrap: anywhere }
.free-days { --gap: .4rem }

/* On paper, the other columns get the buttons' room. */
@media print {
  :global(table:has(.day-buttons) :is(tr, colgroup) > :last-child) { display: none }
}
