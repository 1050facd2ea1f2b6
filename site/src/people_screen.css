.person { flex-wrap: wrap; align-items: center; gap: .5rem }
.person > div { flex: 1 1 14rem }
.handover { display: grid; gap: .5rem; overflow-wrap: anywhere }
.handover p { margin: 0 }
.handover code { user-select: all }
