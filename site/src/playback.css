.playback { display: grid; gap: 1rem; grid-template-columns: minmax(0, 1fr); align-items: start }
.dashboard { display: flex; flex-direction: column; gap: 0.75rem; padding: 1rem }

@media (width >= 60rem) {
  .playback { grid-template-columns: minmax(0, 1fr) 21rem }
}

.dials { display: flex; justify-content: space-between; gap: 1rem; font-variant-numeric: tabular-nums }
.dials > :first-child { min-width: 3rem }
.dials small { display: block; color: var(--muted-foreground) }
.dials strong { font-size: 1.5rem; font-weight: 800; line-height: 1.1 }
.slid strong { color: var(--slide) }

.controls { flex-wrap: nowrap }
.controls button { flex: none; min-width: 6rem }
.controls input { flex: 1; min-width: 0 }

.calls { display: grid; gap: 0.25rem; margin: 0; padding: 0; list-style: none }
.calls li { margin: 0 }
.calls li:not([aria-current]) { --paper: transparent }
.calls :global(.slip) { min-height: 1.5rem }

.skid { fill: none; stroke: var(--slide); stroke-width: 30; stroke-linejoin: round; opacity: 0.45 }
.body { transition: rotate 0.2s }
.body rect { fill: #f97316; stroke: #1c1917; stroke-width: 1.5 }
.body path { fill: #1c1917 }
.ghost { opacity: 0.65 }
.ghost rect { fill: #5eead4 }
.is-sliding .body { rotate: 40deg }
