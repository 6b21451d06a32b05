.expectations { display: grid; gap: .4rem; padding: .5rem 1rem .8rem; background: var(--deep) }

h2 { display: flex; flex-wrap: wrap; justify-content: space-between; align-items: baseline; gap: 0 1rem; font-size: 1.05rem; color: inherit }
h2 small { font-size: .8rem; font-weight: 400; color: #a9c4d4 }
h3 { font-size: .88rem; font-weight: 400; font-style: italic; color: #a9c4d4 }

.count { display: grid; grid-template-columns: 10.5rem 1fr; align-items: center; --hue: #a9c4d4 }
.pips { display: flex; gap: 2px }
.pips i { flex: 1; height: .7rem; border-radius: 2px; background: #1b3349 }
.pips i[class] { background: var(--hue) }

/* The gap comes after the voice that makes a majority. */
.pips i[data-makes-majority=true] { margin-inline-end: 7px; position: relative }
.pips i[data-makes-majority=true]::after { content: ""; position: absolute; inset: -3px -5px -3px auto; width: 1px; background: #fff }

ul { grid-column: 1 / -1; display: flex; flex-wrap: wrap; justify-content: end; gap: 0 .8rem; margin: 0; padding: 0; list-style: none; font-size: .85rem; line-height: 1.2 }
li { margin: 0; color: var(--hue) }
.agreed { font-weight: 700 }
