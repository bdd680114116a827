.terms { --column-width: 11rem; --gap: 1rem }
.add-pieces { --gap: 0.375rem }

.piece { display: grid; flex: 1; grid-template-columns: auto 1.25fr 1fr 1.1fr auto; align-items: center; gap: 0.375rem; min-width: 0 }
.piece > * { min-width: 0 }
.piece input { width: 100%; min-width: 0 }
.piece :global(.field-error) { grid-column: 1 / -1 }

@media (width < 34rem) {
  .piece { grid-template-columns: 1fr 1fr auto }
  .piece > :global(.kind-icon) { display: none }
  .piece > select:first-of-type { grid-column: span 2 }
  .piece > button { grid-area: 1 / 3 }
}
