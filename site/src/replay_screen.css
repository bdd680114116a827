.run-chart { margin: 0 }
.legend { display: flex; flex-wrap: wrap; justify-content: center; gap: 0.25rem 1.25rem; margin-top: 0.5rem; font-size: 0.8125rem; color: var(--muted-foreground) }
.legend span { display: flex; align-items: center; gap: 0.375rem }
.legend span::before { content: ""; width: 1.125rem }
.key-run::before { border-top: 3px solid var(--primary) }
.key-ghost::before { border-top: 2px dashed var(--ghost) }
.key-safe::before { height: 0.75rem; border-top: 2px solid; background: color-mix(in srgb, currentColor 20%, transparent) }
.key-slide::before { height: 0.75rem; background: var(--slide); opacity: 0.35 }
