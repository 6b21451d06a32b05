.bulletin { padding: .7rem 1rem .75rem; border: 1px solid var(--rule); background: var(--plate); box-shadow: 0 2px 6px #0001; line-height: 1.35; outline: none; scroll-margin-top: 5.5rem }
.prompt { margin-top: .45rem; padding-top: .4rem; border-top: 1px solid var(--rule); color: var(--faint-ink); font-size: .9rem }
.prompt strong { display: block; color: var(--ink) }
