.help { width: min(42rem, 100vw - 1.5rem); max-width: none; background: var(--paper); color: var(--ink); line-height: 1.35 }
h2 { margin-bottom: .4rem; font-size: 1.5rem; outline: none }
h3 { margin-top: .8rem; font-size: 1.05rem }
ul { margin: .2rem 0 .6rem; padding-inline-start: 1.2rem }
li { margin: .2rem 0 }
footer { margin-top: .8rem; text-align: end }
