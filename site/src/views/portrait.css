svg { flex: none; width: var(--portrait, 2.4rem); height: var(--portrait, 2.4rem); fill: none; stroke: var(--ink); stroke-width: 1.3; stroke-linecap: round; stroke-linejoin: round }
.shape { fill: color-mix(in srgb, var(--school) 38%, white); transition: fill .8s }
.eyes { stroke-width: 3.2 }
