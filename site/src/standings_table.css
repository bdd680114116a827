.pair { display: inline-flex; align-items: center; gap: 0.625rem; font-weight: 600 }
.place { display: grid; flex: none; place-items: center; min-width: 1.75rem; height: 1.75rem; border-radius: 0.375rem; background: var(--muted); font-weight: 800 }
.place-1 { background: #fbbf24; color: #1c1917 }
.place-2 { background: #d4d4d8; color: #1c1917 }
.place-3 { background: #e0a877; color: #1c1917 }
