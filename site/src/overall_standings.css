.choice :global([role=tablist]) { gap: 0 }
.choice :global([role=tab]) { justify-content: center; min-width: 2.5rem }

/* A pair with no place lines up with the rest. */
.names:first-child { margin-inline-start: 2.375rem }

/* Each pair's card has its stages three to a line, and then its total and its gap. */
@media (width < 40rem) {
  .overall :global(tbody tr) { display: grid; grid-template-columns: repeat(3, minmax(0, 1fr)); gap: 0.25rem 0.5rem }
  .overall :global(tbody tr)::before, .overall :global(tbody tr)::after { display: none }
  .overall :global(td) { padding-inline: 0 }
  .overall :global(td + td)::before { position: static; float: none; display: block; width: auto; margin: 0 }
  .overall :global(td:first-child) { grid-column: 1 / -1 }
  .overall :global(td:nth-last-child(2)) { grid-column-start: 1 }
}
