@import "stet/look";

@palette { color: #1d5a72; gray: warm; buttons: ink }

:root {
  --serif: "Iowan Old Style", "Palatino Linotype", Palatino, Georgia, serif;
  --font-sans: var(--serif);
  --font-heading: var(--serif);
  --font-size: 16px;
  --radius: 4px;
  --paper: #f3ead6;
  --plate: #fbf6e9;
  --ink: #2b2620;
  --faint-ink: #6a5f4e;
  --rule: #cdbf9f;
  --deep: #081626;
  --good: #22603c;
  --good-wash: #dbe8cc;
  --bad: #a82c22;
  --patched: #8a5a00;
  --patched-wash: #f7e3b5;
  --world-width: max(22rem, 37%);
  --banner-height: 0px;
}

/* Whatever sticks or is scrolled to stays below the banner, while there is one. */
html:has(#banner) { --banner-height: 3.5rem }
html { scroll-padding-top: var(--banner-height) }

body { background: var(--paper); color: var(--ink) }

h1, h2, h3, p { margin: 0; max-width: none }

.game { display: grid; grid-template-columns: var(--world-width) minmax(0, 1fr); min-height: 100dvh; background: var(--paper); color: var(--ink) }

.desk { display: flex; flex-direction: column; gap: .8rem; padding: calc(.9rem + var(--banner-height)) 1.5rem 1.5rem; max-width: 66rem; width: 100%; margin-inline: auto }

/* A notice may be dark, so its buttons keep their own colors. */
button:not(.primary, .danger, .ghost, .plain, [role=tab], [role=alert] *, th *) { border: 1px solid var(--faint-ink); background: var(--plate) }
button:not(.primary, .danger, .ghost, .plain, [role=tab], [role=alert] *, th *, :disabled):hover { background: #fff }

/* Headlines, in the bulletin and elsewhere. */
.kicker { color: var(--bad); font-size: .75rem; font-weight: 700; letter-spacing: .1em; text-transform: uppercase }
.kicker + h2 { margin-bottom: .15rem; font-size: 1.65rem; line-height: 1.15 }

.desk [role=tablist] { flex-wrap: wrap; margin: 0 }
.desk [role=tabpanel] { margin: 0; padding: .2rem 0 0 }
.desk [role=tabpanel] [role=tabpanel] { padding-top: .7rem }

/* The two tables: the ledger, and the scholars' doubts. */
.register { margin-inline: 0; padding-inline: 0; border: 1px solid var(--rule); --row-background: var(--plate); --border: var(--rule) }
.register :is(th, td) { padding: .35rem .55rem; white-space: normal }
.register .entry { display: block; line-height: 1.2 }
.register small { display: block; color: var(--faint-ink); font-size: .78rem; font-weight: 400 }
.register td:has(.verdict-conflict) { background: #f6d5cc }
.register td:has(.verdict-excused) { background: var(--patched-wash) }

/* On a phone each row is a card, with no headers above it, so each line names its theory. */
.register .judgment { display: flex; align-items: baseline; width: 100% }
.register .theory { flex: 0 0 min(8rem, 50%); color: var(--school); line-height: 1.2 }

.school-roof { --school: #47627a }
.school-crack { --school: #6c4ab0 }
.school-worm { --school: #b8432c }
.school-singer { --school: #8a6500 }
.school-upstairs { --school: #17744e }

/* The answers' colors, in the count and in the Chronicle's chart. */
.for-nothing { --hue: #9db4c4 }
.for-collapse { --hue: #b497e8 }
.for-beast { --hue: #f4806a }
.for-god { --hue: #f0c04c }
.for-visitor { --hue: #62d9a2 }
.for-farms { --hue: #b4d96a }
.for-town { --hue: #f2b88a }
.for-docks { --hue: #6cc3f0 }
.for-lamps { --hue: #fff3b8 }
.for-drums { --hue: #f59ab0 }

.verdict-fits { color: var(--good) }
.verdict-excused { color: var(--patched) }
.verdict-silent { color: var(--faint-ink) }
.verdict-conflict { color: var(--bad); font-weight: 700 }

/* Six papers are too many for one row on a phone. */
@media (max-width: 32rem) {
  .desk > [role=tablist] { display: grid; grid-template-columns: repeat(auto-fit, minmax(max(8ch, 30%), 1fr)); gap: 0 }
}

/* With large text on a phone, the banner takes two rows. */
@media (max-width: 22rem) {
  html:has(#banner) { --banner-height: 5.25rem }
}

@media (max-width: 62rem) {
  :root { --picture-height: min(107vw, 60dvh); --city-height: calc(.36 * var(--picture-height)) }
  html:has(#scene.pinned) { scroll-padding-top: calc(var(--banner-height) + var(--city-height)) }
  .game { display: block; padding-top: var(--banner-height) }
  .desk { padding: .9rem .9rem 1.5rem }
}
