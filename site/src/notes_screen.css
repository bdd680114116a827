.road-book { margin: 0; padding: 0; list-style: none }
.road-book > li { display: grid; gap: 0.375rem; margin: 0; padding: 0.5rem 0; border-bottom: 1px solid var(--border) }

.stretch { display: flex; align-items: center; gap: 0.75rem }
.stretch > div { flex: 1 }
.stretch small { display: block; color: var(--muted-foreground) }
.limit { display: grid; place-items: center; width: 2.375rem; height: 2.375rem; border: 3px solid #dc2626; border-radius: 50%; background: #fff; color: #1c1917; font-size: 0.8125rem; font-weight: 700 }

.word-count { display: flex; align-items: center; gap: 1.5rem; padding: 0.75rem 1rem }
.word-count > div { flex: 1 }
.word-count strong { font-size: 1.25rem }
.word-count progress { display: block; width: 100%; margin-top: 0.25rem }
