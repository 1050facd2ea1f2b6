.overview { --track-height: 5rem; grid-template-columns: minmax(0, 1fr); margin-bottom: 1.5rem }
.overview dd.lane-both { color: var(--lane) }
.overview .stats > div { padding-top: 0; border: 0 }
.overview .stats { grid-template-columns: repeat(2, 1fr); gap: 1rem }

@media (width >= 44rem) {
  .overview .stats { grid-template-columns: repeat(4, 1fr) }
}
