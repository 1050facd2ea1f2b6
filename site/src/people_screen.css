.person { flex-wrap: wrap; align-items: center; gap: .5rem }
.person > div { flex: 1 1 14rem }
