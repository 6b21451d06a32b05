.chart { display: grid; grid-template-columns: repeat(auto-fit, minmax(min(13rem, 100%), 1fr)); gap: .6rem 1rem; padding: .6rem .8rem; border-radius: 4px; background: var(--deep); color: #a9c4d4; --hue: #a9c4d4 }
figure { width: 100%; max-width: 24rem; margin: 0 auto }
figcaption { margin: 0; color: #dcebf2; font-size: .88rem; font-style: italic; text-align: start }
p { grid-column: 1 / -1; font-size: .8rem }

svg { display: block; width: 100%; height: auto }
text { fill: currentColor; font-size: 11px }
line { stroke: #3a566e }
.majority { stroke: #fff; stroke-dasharray: 4 3 }
polyline { fill: none; stroke: var(--hue); stroke-width: 1.5; stroke-linejoin: round }
circle { fill: var(--hue) }
.right polyline { stroke-width: 3 }

ul { display: flex; flex-wrap: wrap; gap: 0 .8rem; margin: .2rem 0 0; padding: 0; list-style: none; font-size: .85rem; line-height: 1.25 }
li { margin: 0; color: var(--hue) }
.right { font-weight: 700 }
