.section { display: flex; align-items: center; gap: 0.625rem }
.section :global(.kind-icon) { width: 1.5rem; height: 1.5rem }
.slid { color: var(--slide); font-weight: 700 }
.sum { text-align: end; font-variant-numeric: tabular-nums }
