.dive { display: grid; grid-template-columns: minmax(0, 1fr); gap: .9rem }
.dive h3 { margin: 0; font-size: 1.1rem; overflow-wrap: anywhere }
.crew { display: flex; gap: .15rem }
.dive-date { margin: .25rem 0 0 }
