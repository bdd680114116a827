.seating { display: grid; grid-template-columns: 4rem 1fr 1fr 8rem; align-items: center; gap: 0.5rem 1rem; padding-block: 0.5rem }
.holder, .offer { min-width: 0; overflow-wrap: anywhere }
.holder small { display: block; color: var(--muted-foreground) }
.propose { justify-self: end }
.swap { grid-column: 2 / -1; padding: 0.5rem 0.75rem; border-radius: var(--radius); background: var(--paper) }
.offer { flex: 1 1 12rem }

@media (width < 40rem) {
  .seating { grid-template-columns: 4rem 1fr 1fr }
  .propose { grid-column: 2 / -1; justify-self: start }
  .swap { grid-column: 1 / -1 }
  .offer { flex-basis: 100% }
}
