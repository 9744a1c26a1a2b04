.square { display: block; width: 100%; height: 100%; overflow: visible }
.number { font-weight: 700; text-anchor: middle; dominant-baseline: central }

.pan {
  --enamel: oklch(var(--lightness) 0.15 var(--hue));
  --edge: oklch(calc(var(--lightness) - 0.24) 0.09 var(--hue));
  stroke-linecap: round;
  stroke-linejoin: round;
}

.enamel { fill: var(--enamel); stroke: var(--edge); stroke-width: 2 }
.handle { stroke: var(--handle); stroke-width: 6.5 }
.knob { fill: var(--handle) }
.rim { stroke: var(--edge); stroke-width: 5 }
.shine { stroke: #fff; stroke-width: 2.5; opacity: 0.4 }

/* Whoever draws a pan very small sets --badge, to keep its number readable. */
.label { fill: var(--cream); scale: var(--badge, 1) }
.pan .number { fill: #2c2a26; letter-spacing: -0.05em }

.timer { fill: none; stroke: currentColor }
.dial { stroke-width: 2; opacity: 0.4 }
.sweep { stroke-width: 6; stroke-linecap: round }
.timer .number { fill: currentColor; stroke: none; scale: min(var(--badge, 1), 1.25) }

/* A high-contrast theme's stripes are as strong as the number, so the dial covers them. */
@media (forced-colors: active) {
  .dial { fill: Canvas; opacity: 1 }
}

.unknown path { fill: var(--panel); stroke: var(--faint-ink); stroke-width: 3; stroke-dasharray: 7 6 }
.unknown .number { fill: var(--faint-ink) }
