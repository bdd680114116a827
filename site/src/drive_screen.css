.sections { display: grid; margin: 0; padding: 0; list-style: none }
.sections > li { display: grid; gap: 0.25rem; margin: 0; padding: 0.375rem 0; border-top: 1px solid var(--border) }

.section { display: grid; grid-template-columns: 7.25rem minmax(0, 1fr) 4.75rem; align-items: center; gap: 0.25rem 0.75rem }
.section :global(.field-error) { grid-column: 1 / -1 }
.section input[type=range] { width: 100% }
.section input[type=number] { font-weight: 700 }
.section input::placeholder { font-weight: 400 }
.is-carried input[type=range] { opacity: 0.45; filter: grayscale(1) }

@media (pointer: coarse) {
  .section { grid-template-columns: minmax(0, 1fr) 4.75rem }
  .section input[type=range] { display: none }
}

.where { font-size: 0.875rem; font-variant-numeric: tabular-nums; line-height: 1.25 }
.where small { display: block }
.where small:not(.warning) { color: var(--muted-foreground) }

.commit { display: flex; align-items: center; justify-content: space-between; gap: 1rem; padding: 0.75rem 1rem }
.commit output { display: block; font-size: 1.75rem; font-weight: 800; font-variant-numeric: tabular-nums; line-height: 1.1 }
