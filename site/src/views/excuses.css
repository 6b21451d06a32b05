.excuses { width: min(56rem, 100vw - 1.5rem); max-width: none; background: var(--paper); color: var(--ink) }
header { display: flex; align-items: start; justify-content: space-between; gap: 1rem; margin-bottom: .8rem }
header p { color: var(--faint-ink) }

.offers { display: grid; grid-template-columns: repeat(auto-fill, minmax(min(20rem, 100%), 1fr)); gap: .6rem }
.offer { display: grid; grid-template: auto 1fr / auto 1fr; align-items: start; gap: .2rem .8rem; height: auto; padding: .6rem .8rem; border: 1px solid var(--rule); border-radius: 4px; background: var(--plate); line-height: 1.25; text-align: start; white-space: normal }
.offer:hover { border-color: var(--ink); box-shadow: 0 3px 8px #0002 }
.offer strong { font-size: 1.05rem; font-style: italic }

.effects { display: grid; justify-items: start; gap: .1rem; color: var(--faint-ink); font-size: .88rem }
.new-day { padding: .05rem .5rem; border-radius: .6rem; background: var(--deep); color: var(--paper) }
