.crew { display: grid; grid-template-columns: 1fr 1fr 14rem; gap: 0.5rem 1rem }
.crew-state { justify-content: end; align-self: center }
.crew-state small { white-space: normal; text-align: end }
.seat { display: flex; align-items: center; gap: 0.625rem; min-width: 0; overflow-wrap: anywhere }
.seat small { display: block; color: var(--muted-foreground) }
.free { display: grid; flex: none; place-items: center; width: 2rem; height: 2rem; border: 1px dashed var(--input); border-radius: 50%; color: var(--muted-foreground) }

@media (width < 40rem) {
  .crew { grid-template-columns: 1fr 1fr }
  .crew.is-waiting { grid-template-columns: 1fr }
  .crew-state { grid-column: 1 / -1; justify-content: start }
}
