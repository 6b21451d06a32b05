ul { display: flex; flex-wrap: wrap; gap: .2rem .25rem; margin: .15rem 0 0; padding: 0; list-style: none }
li { margin: 0; padding: 0 .45rem; border: 1px solid var(--rule); border-radius: 1rem; font-size: .82rem; line-height: 1.45; color: var(--faint-ink) }
b { font-size: .75rem }

.of-the-day { border-color: var(--deep); background: var(--deep); color: #f3ead6 }
.fate-confirmed { border-color: transparent; background: var(--good-wash); color: var(--good) }
.fate-refuted { border-color: var(--bad); background: var(--bad); color: #fff }
.fate-excused { border: 1px dashed var(--bad); background: var(--patched-wash); color: var(--bad) }
.fate-overruled { border: 1px dotted var(--rule); background: none; color: var(--faint-ink) }
.fate-excused span, .fate-overruled span { text-decoration: line-through }
