.new-day { display: flex; flex-wrap: wrap; align-items: start; gap: .75rem; max-width: none; margin-bottom: 1.5rem }
.new-day > div { flex: 0 1 13rem; min-width: 0 }
.new-day > button { margin-top: 1.6rem }
.below { display: block; font-weight: normal }
