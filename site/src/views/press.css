.shelf { margin-bottom: .8rem }
h3 { margin-bottom: .3rem; color: var(--faint-ink); font-size: .78rem; letter-spacing: .1em; text-transform: uppercase }
ul { display: grid; grid-template-columns: repeat(auto-fill, minmax(min(19rem, 100%), 1fr)); gap: .5rem; margin: 0; padding: 0; list-style: none }

.leaflet { display: flex; gap: .6rem; margin: 0; padding: .5rem .7rem; border: 1px solid var(--rule); background: var(--plate); line-height: 1.25 }
cite { display: block; font-weight: 700 }
q { display: block; font-size: .93rem }
small { color: var(--faint-ink) }
b { color: var(--school) }
