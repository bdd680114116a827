@import "stet/look";

/* Marshals' orange on the warm gray of a road book. */
@palette { color: #d9480f; gray: warm }

:root { --radius: 0.5rem }

h1 { font-weight: 800; font-style: italic; letter-spacing: -0.02em }

.top-bar { background: #1c1917; color: #fafaf9; border-bottom: 3px solid var(--primary) }
.top-bar .brand { font-weight: 800; font-style: italic; text-transform: uppercase }
.me { display: flex; align-items: center; gap: 0.5rem; color: inherit; text-decoration: none }
.short-form { max-width: 28rem }

.sign-in { width: 100%; max-width: 24rem; margin-inline: auto }
.signed-out { visibility: hidden }
.sign-in-again { width: 26rem; border: 0; background: none; box-shadow: none }
.sign-in-again[open] { display: grid; gap: 1rem }
.sign-in-again > .row { order: -1 }
.sign-in-again::backdrop { background: var(--background) }
fieldset[name=code] { display: contents }

.rally-header > .stack { --gap: 0.375rem; min-width: 0 }
.rally-header h1 { overflow-wrap: anywhere }
.back { display: inline-flex; align-items: center; gap: 0.25rem; font-size: 0.875rem; text-decoration: none }
.facts { display: flex; flex-wrap: wrap; gap: 0.25rem 1rem; margin: 0; padding: 0; list-style: none }
.facts li { display: flex; align-items: center; gap: 0.3rem; margin: 0; color: var(--muted-foreground); font-size: 0.875rem }
