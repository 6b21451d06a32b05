figure { align-self: start; width: 100%; max-width: 26rem; margin: 0 auto; padding: .2rem .2rem .4rem; border: 3px double var(--rule); background: var(--plate) }
.diagram { display: block; width: 100%; height: auto; aspect-ratio: 1 }
figcaption { margin: 0; color: var(--faint-ink); font-size: .82rem; font-style: italic; text-align: center }
figcaption span { display: inline-block }

.doodle { width: 4.5rem; height: 4.5rem; grid-row: span 2 }
