.banner { position: fixed; inset: 0 0 auto var(--world-width); z-index: 4; display: flex; align-items: center; gap: .35rem; height: var(--banner-height); padding: 0 1.5rem; border-bottom: 2px solid var(--patched); background: var(--patched-wash); outline: none }
p { flex: 1; min-width: 0; line-height: 1.2 }
small { display: block; color: var(--patched); font-size: .7rem; font-weight: 700; letter-spacing: .1em; text-transform: uppercase }
button { flex: none }

@media (max-width: 62rem) {
  .banner { left: 0; padding: 0 .6rem }
}

@media (max-width: 32rem) {
  /* The button's words wrap before the title has to take a third line. */
  p { min-width: 17ch; font-size: .82rem }
  small { letter-spacing: 0 }
  .primary { flex-shrink: 1; padding-inline: .45rem; font-size: .85rem; line-height: 1; white-space: normal }
}

@media (max-width: 22rem) {
  .banner { flex-wrap: wrap; align-content: center; row-gap: .2rem }
  p { flex-basis: 100% }
  .primary { flex: 1 }
}
