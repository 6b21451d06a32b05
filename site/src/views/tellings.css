.tellings { display: grid; grid-template-columns: minmax(0, 1fr); gap: .2rem; min-width: 0; margin: 0; padding: 0; border: 0 }
legend { margin-bottom: .3rem; padding: 0; color: var(--faint-ink); font-size: .78rem; font-weight: 700; letter-spacing: .1em; text-transform: uppercase }

.telling { display: flex; align-items: center; gap: .6rem; padding: .35rem .7rem; border: 1px solid var(--rule); border-radius: 4px; font-weight: 400; line-height: 1.25; cursor: pointer }
.telling:has(:checked) { border-color: var(--ink); background: var(--plate) }
span { display: flex; flex: 1; flex-wrap: wrap; align-items: baseline; gap: 0 .6rem }
small { margin-inline-start: auto; color: var(--faint-ink) }
