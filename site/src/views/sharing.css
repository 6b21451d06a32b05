.sharing { display: flex; flex-wrap: wrap; align-items: center; gap: .3rem .7rem }
h2 { font-size: 1.2rem }
p { color: var(--faint-ink); font-size: .92rem; line-height: 1.3 }
code { flex-basis: 100%; min-width: 0; padding: .35rem .7rem; border: 1px solid var(--rule); background: var(--plate); overflow-wrap: anywhere; user-select: all }
