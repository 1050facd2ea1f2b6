.row-buttons { display: flex; justify-content: end; gap: .25rem }
.row-buttons > button { flex: none; margin: 0 }
