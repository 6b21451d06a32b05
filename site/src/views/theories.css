.schools { display: grid; grid-template-columns: repeat(5, minmax(0, 1fr)); gap: .4rem; overflow: visible; border: 0; box-shadow: none }
.schools :global([role=tab]) { display: block; height: auto; margin: 0; padding: 0; border: 0; box-shadow: none; white-space: normal }
.schools :global([role=tab])::after { content: none }

.cover { position: relative; display: grid; grid-template-columns: minmax(0, 1fr); align-content: start; gap: .1rem; height: 100%; padding: .45rem .3rem .4rem; border: 1px solid var(--rule); border-top: 4px solid var(--school); border-radius: 4px; color: var(--ink); font-size: .85rem; font-weight: 400; line-height: 1.25; text-align: center }
.cover strong { color: var(--school); font-size: clamp(.88rem, 1.25vw, 1rem) }
.followers { display: flex; align-items: center; justify-content: center; height: 1.8rem; color: var(--faint-ink); font-style: italic; --portrait: 1.8rem }
.followers > :global(svg) { flex: 0 1 auto; min-width: 0 }
.cover:hover { background: var(--plate) }
:global([aria-selected=true]) > .cover { border-color: var(--school); background: var(--plate); box-shadow: 0 0 0 1px var(--school), 0 3px 8px #0002 }
.seal { position: absolute; top: -.7rem; left: 50%; translate: -50%; padding: 0 .5rem; border-radius: 1rem; background: var(--school); color: #fff; font-size: .68rem; letter-spacing: .08em; line-height: 1.45; text-transform: uppercase }

.treatise { display: grid; grid-template-columns: minmax(0, 44%) minmax(0, 1fr); gap: .6rem 1.2rem }
.treatise > header { grid-column: 1 / -1; display: flex; flex-wrap: wrap; align-items: center; justify-content: space-between; gap: .4rem 1rem }
.forecast { flex: 1 1 14rem; line-height: 1.25 }
.forecast strong { color: var(--school) }

h3 { margin-bottom: .35rem; color: var(--faint-ink); font-size: .75rem; letter-spacing: .1em; text-transform: uppercase }
ol { display: grid; gap: .5rem; margin: 0; padding: 0; list-style: none; counter-reset: patch }
li { margin: 0 }
.statement { line-height: 1.3 }
.patch { font-style: italic; counter-increment: patch }
.patch::before { content: counter(patch, lower-alpha) ". "; color: var(--patched); font-weight: 700 }
.silences { margin-top: .6rem; color: var(--faint-ink); font-size: .9rem }

@media (max-width: 40rem) {
  .treatise { grid-template-columns: minmax(0, 1fr) }
  .schools { grid-template-columns: repeat(6, minmax(0, 1fr)); row-gap: .8rem }
  .schools :global([role=tab]) { grid-column: span 2 }
  .schools :global([role=tab]:nth-child(n + 4)) { grid-column: span 3 }
}
