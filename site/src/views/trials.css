.trials { display: grid; grid-template-columns: repeat(auto-fill, minmax(min(14.5rem, 100%), 1fr)); gap: .6rem }
.trial { display: flex; flex-direction: column; gap: .15rem; padding: .7rem .8rem; border: 1px solid var(--rule); border-radius: 4px; background: var(--plate); line-height: 1.25 }

h3 { font-size: 1.05rem }
.question { color: var(--faint-ink); font-style: italic }
.hint { font-size: .87rem }
ul { flex: 1; margin: .25rem 0 .5rem; padding: 0; list-style: none; font-size: .87rem }
li { margin: 0 0 .1rem }
b { color: var(--school) }
.outcome { padding: .4rem; border: 1px dashed var(--faint-ink); font-weight: 700; text-align: center }
