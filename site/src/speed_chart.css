.chart-box { container-type: inline-size }
.chart { display: block; width: 100%; font-size: 13px }
text { dominant-baseline: central; text-anchor: middle; fill: var(--muted-foreground) }
.speed-tick { text-anchor: end }
.grid { stroke: var(--border) }
.axis { stroke: var(--muted-foreground) }

.safe rect { fill: var(--kind); opacity: 0.16 }
.safe path { stroke: var(--kind); stroke-width: 2.5 }

.slide { fill: var(--slide); opacity: 0.2 }

polyline { fill: none; stroke-linejoin: round }
.trace { stroke: var(--primary); stroke-width: 3 }
.ghost-trace { stroke: var(--ghost); stroke-width: 2; stroke-dasharray: 5 4 }

.pin circle { fill: var(--foreground); stroke: var(--background); stroke-width: 1.5 }
.pin text { fill: var(--background); font-size: 12px; font-weight: 700 }
.pin-line { stroke: var(--foreground); stroke-dasharray: 2 4; opacity: 0.4 }

/* The drawing scales with its box, so its words have to scale the other way. */
@container (width > 52rem) {
  .chart { font-size: 9px }
  .chart .pin { scale: 0.75 }
}

@container (width < 30rem) {
  .chart { font-size: 20px }
  .chart .pin { scale: 1.4 }
}
