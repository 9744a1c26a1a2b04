.diagram { --badge: 1.3; display: block; flex: none; width: calc(var(--width) * 0.44px); max-width: 100%; overflow: visible }
.plank { fill: var(--wood) }
.ring { fill: color-mix(in srgb, var(--chosen) 30%, transparent); stroke: var(--chosen); stroke-width: 5 }
.arrow { fill: none; stroke: var(--ink); stroke-width: 6; stroke-linecap: round; stroke-linejoin: round }
