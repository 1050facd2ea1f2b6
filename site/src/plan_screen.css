.overview { --track-height: 5rem; grid-template-columns: minmax(0, 1fr) }
.overview dd.lane-both { color: var(--lane) }
