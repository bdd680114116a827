.how-to-play { --column-width: 13rem; --gap: 1.5rem; margin: 0; padding: 0; list-style: none }
li { margin: 0 }
li :global(svg) { width: 1.5rem; height: 1.5rem; color: var(--primary-text) }
h3 { margin: 0.25rem 0 }
p { margin: 0; color: var(--muted-foreground) }
