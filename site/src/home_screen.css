.rally-cards { display: grid; grid-template-columns: repeat(auto-fill, minmax(min(21rem, 100%), 1fr)); gap: 1rem; margin: 0; padding: 0; list-style: none }

.rally-card { position: relative; display: grid; align-content: space-between; gap: 0.625rem; margin: 0; overflow: hidden; padding: 1.5rem 1rem 1rem }
.rally-card:hover { border-color: var(--primary) }
.rally-card h3 { margin: 0; font-size: 1.25rem; font-weight: 800; font-style: italic; overflow-wrap: anywhere }
.rally-card a { color: inherit; text-decoration: none }
.rally-card a::after { content: ""; position: absolute; inset: 0 }

/* A strip of the rally's surface runs along the top. */
.rally-card::before { content: ""; position: absolute; inset: 0 0 auto; height: 0.625rem; background: repeating-linear-gradient(90deg, #fffb 0 10px, transparent 10px 22px) center / 100% 1px no-repeat, var(--lane) }
