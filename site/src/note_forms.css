.slip { display: flex; align-items: center; gap: 0.5rem; min-height: 2.25rem; padding: 0.125rem 0.25rem 0.125rem 0.5rem; border-radius: 0.25rem; background: var(--paper) }
.slip-number { display: grid; flex: none; place-items: center; min-width: 1.25rem; height: 1.25rem; border-radius: 1rem; background: var(--foreground); color: var(--background); font-size: 0.75rem; font-weight: 700 }
.slip-at { flex: none; color: var(--muted-foreground); font-variant-numeric: tabular-nums }
.slip-text { flex: 1; min-width: 0; margin: 0; font: italic 600 1.05rem/1.3 Georgia, serif; overflow-wrap: anywhere }

.note-form { max-width: none; gap: 0.5rem; padding: 0.625rem; border-radius: 0.25rem; background: var(--paper) }
.note-fields { display: grid; grid-template-columns: 6rem minmax(0, 1fr); gap: 0.5rem }
