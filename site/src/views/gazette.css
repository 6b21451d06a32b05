header { display: flex; flex-wrap: wrap; align-items: start; justify-content: space-between; gap: .5rem 1rem }
header > div { flex: 1 1 20rem }

.quarrels { display: grid; grid-template-columns: repeat(auto-fill, minmax(min(20rem, 100%), 1fr)); gap: .45rem 1rem; margin: .5rem 0; padding: .5rem 0; border-block: 1px solid var(--rule); list-style: none }
li { display: flex; gap: .5rem; margin: 0; font-size: .88rem; line-height: 1.2 }
b span { color: var(--school) }
q { display: block; font-style: italic }
small { color: var(--faint-ink); font-size: .8rem }
.works { font-size: .9rem }
