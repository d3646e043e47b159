.die { overflow: visible; user-select: none }
.body { fill: color-mix(in srgb, var(--seat) 78%, var(--ink)); stroke: var(--ink); stroke-width: 2; stroke-linejoin: round }
.face { fill: color-mix(in srgb, var(--seat) 55%, white); stroke: rgb(27 24 48 / 0.35); stroke-linejoin: round }
.edges { stroke: rgb(27 24 48 / 0.35) }
text { fill: var(--ink); font-size: 18px; font-weight: 800; letter-spacing: -1px; text-anchor: middle }
