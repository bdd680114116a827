.stage-row { display: grid; flex: 1; grid-template-columns: auto 1fr auto; align-items: center; gap: 0.75rem; min-width: 0 }
.stage-row [aria-pressed=true] { border-color: var(--primary); color: var(--primary) }
