.section { display: flex; align-items: center; gap: 0.625rem }
.section :global(.kind-icon) { width: 1.5rem; height: 1.5rem }
.slid { color: var(--slide); font-weight: 700 }
.sum { max-width: none; text-align: end; font-variant-numeric: tabular-nums }
.splits :global(th:first-child) { text-align: start }
.splits :global(th:first-child button) { flex-direction: row }
