.story { font-size: 1.08rem }
.log { margin: .7rem 0; padding: .55rem .8rem; border-radius: 4px; background: var(--deep); color: #9fe8c4; font-family: ui-monospace, Menlo, Consolas, monospace; font-size: .85rem }
.log b { color: #fff }

dl { display: grid; grid-template-columns: repeat(auto-fit, minmax(min(12rem, 100%), 1fr)); gap: .4rem 1rem; margin: 0 }
dl > div { display: block }
dt { color: var(--faint-ink); font-size: .88rem; font-style: italic }
dd { margin: 0; font-weight: 700 }

footer { display: flex; flex-wrap: wrap; align-items: end; gap: .6rem 1rem; margin-top: .7rem; padding-top: .6rem; border-top: 1px solid var(--rule) }
footer > div { flex: 1 1 18rem }
h3 { font-size: .9rem }
ul { display: flex; flex-wrap: wrap; gap: .25rem; margin: .25rem 0 0; padding: 0; list-style: none }
li { margin: 0; padding: 0 .55rem; border: 1px dashed var(--rule); border-radius: 1rem; color: var(--faint-ink); font-size: .82rem }
.found { border: 1px solid var(--ink); color: var(--ink) }
