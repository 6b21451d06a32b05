.explanation { margin-bottom: .6rem; font-size: .92rem; line-height: 1.3 }
.nameplate { display: flex; align-items: center; gap: .5rem; white-space: nowrap }

@media (max-width: 40rem) {
  .nameplate { width: 7.5rem; white-space: normal; --portrait: 1.8rem }
}

.reckoning { padding: .15rem .4rem; border: 1px solid transparent; border-radius: 4px; font-size: .85rem; white-space: nowrap }
.reckoning b { font-size: 1.05rem }
.held { background: var(--school); color: #fff }
.reckoning.held small { color: #fff }
.tempting { border: 1px dashed var(--school); color: var(--school) }
