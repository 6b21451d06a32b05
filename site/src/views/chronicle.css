.chronicle { display: grid; grid-template-columns: minmax(0, 1fr); gap: .7rem; outline: none; scroll-margin-top: 6.5rem }
h2 { margin-bottom: -.4rem; font-size: 1.2rem }
.blank { color: var(--faint-ink); font-style: italic }

.entries { display: grid; gap: .5rem; margin: 0; padding: 0; list-style: none }
.annal { margin: 0; padding: .5rem .7rem; border: 1px solid var(--rule); background: var(--plate); line-height: 1.3 }
.annal[aria-current=true] { border-color: var(--patched); background: var(--patched-wash) }
header { display: flex; flex-wrap: wrap; align-items: center; gap: .2rem .4rem }
h3 { flex: 1; font-size: 1.05rem }

dl { display: grid; grid-template-columns: minmax(0, 1fr); gap: .1rem; margin: .2rem 0 0; font-size: .92rem }
dl > div { display: grid; grid-template-columns: 4rem minmax(0, 1fr); gap: 0 .4rem }
dt { color: var(--faint-ink); font-style: italic }
dd { margin: 0 }
