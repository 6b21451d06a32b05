.explanation { margin-bottom: .6rem; font-size: .92rem; line-height: 1.3 }
.nameplate { display: flex; align-items: center; gap: .5rem }

.reckoning { flex: 1; padding: .15rem .3rem; border: 1px solid transparent; border-radius: 4px; font-size: .85rem }
.reckoning small { white-space: nowrap }
.reckoning b { font-size: 1.05rem }
.held { background: var(--school); color: #fff }
.reckoning.held small { color: #fff }
.tempting { border: 1px dashed var(--school); color: var(--school) }

:global(.register td):has(.reckoning) { padding-inline: .25rem }

@media (max-width: 40rem) {
  :global(.register td):has(.reckoning) { padding: 0 .55rem }
  .reckoning small { float: inline-end; margin-top: .25rem }
}
