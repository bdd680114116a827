.terms, .one-stage { --column-width: 11rem; --gap: 1rem }

.several-stages { display: grid; grid-template-columns: minmax(0, 1fr); gap: 1.25rem }
.several-stages > h2 { margin: 0.75rem 0 -0.5rem }

/* The only stage's terms share a row with the name, and all that follows has a row of its own. */
.one-stage > .terms { display: contents }
.one-stage > .terms ~ :global(*) { flex-basis: 100%; margin-top: 0.25rem }

.add-pieces { --gap: 0.375rem }

.piece { display: grid; flex: 1; grid-template-columns: auto 1.25fr 1fr 1.1fr auto; align-items: center; gap: 0.375rem; min-width: 0 }
.piece > * { min-width: 0 }
.piece input { width: 100%; min-width: 0 }
.piece :global(.field-error) { grid-column: 1 / -1 }

@media (width < 34rem) {
  .piece { grid-template-columns: 1fr 1fr auto }
  .piece > :global(.kind-icon) { display: none }
  .piece > select:first-of-type { grid-column: span 2 }
  .piece > button { grid-area: 1 / 3 }
}
