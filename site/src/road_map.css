/* The zoom buttons sit in the padding, where they hide none of the road. */
.map-frame { padding-bottom: 1.75rem; border: 1px solid var(--border); border-radius: var(--radius); overflow: hidden; background: var(--ground) }
.map-frame :global(.zoomable-frame) { background: none }
.map { display: block; width: 100% }

.tree { fill: var(--tree) }

.paving { fill: none; stroke-linejoin: round }
.verge { stroke: #fff; stroke-width: 19 }
.curb { stroke-width: 19 }
.kind-left .curb, .kind-right .curb { stroke: #dc2626; stroke-dasharray: 5 5 }
.kind-crest .curb { stroke: #facc15 }
.lane { stroke: var(--lane); stroke-width: 13; stroke-linecap: square }
.center-line { stroke: #fff9; stroke-width: 1; stroke-dasharray: 5 6 }

text { text-anchor: middle; dominant-baseline: central; font-weight: 700; font-size: 11px }
.sign circle { fill: #fff; stroke: #dc2626; stroke-width: 3 }
.sign text { fill: #1c1917 }
.crest-sign path { fill: #facc15; stroke: #1c1917 }
.crest-sign .hump { fill: #1c1917; stroke: none }

.gate path { stroke-width: 6 }
.gate-line { stroke: #fff }
.gate-checks { stroke: #1c1917; stroke-dasharray: 4 4 }
.gate text { fill: var(--foreground); font-style: italic }
