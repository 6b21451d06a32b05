@import "stet/look";

@palette { color: #1d5a72; gray: warm; buttons: ink }

:root {
  --serif: "Iowan Old Style", "Palatino Linotype", Palatino, Georgia, serif;
  --font-sans: var(--serif);
  --font-heading: var(--serif);
  --font-size: 16px;
  --radius: 4px;
  --paper: #f3ead6;
  --plate: #fbf6e9;
  --ink: #2b2620;
  --faint-ink: #6a5f4e;
  --rule: #cdbf9f;
  --deep: #081626;
}

body { background: var(--paper); color: var(--ink) }

.game { display: grid; grid-template-columns: minmax(22rem, 37%) minmax(0, 1fr); min-height: 100dvh; background: var(--paper); color: var(--ink) }

.desk { display: flex; flex-direction: column; gap: .8rem; padding: .9rem 1.5rem 1.5rem; max-width: 66rem; width: 100%; margin-inline: auto }

@media (max-width: 62rem) {
  .game { display: block }
  .desk { padding-inline: .9rem }
}
