.day-buttons { display: flex; flex-wrap: wrap; justify-content: end; gap: .25rem }
.day-buttons > * { flex: none; margin: 0 }
:global(.day-picker) { text-align: start; white-space: normal; overflow-wrap: anywhere }
.free-days { --gap: .4rem }
