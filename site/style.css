@import "stet/look";

/* Marshals' orange on the warm gray of a road book. */
@palette { color: #d9480f; gray: warm }

:root {
  --radius: 0.5rem;
  --paper: light-dark(#fef3c7, #3a3018);
  --ghost: light-dark(#0f766e, #5eead4);
  --slide: light-dark(#be123c, #fb7185);
}

h1 { font-weight: 800; font-style: italic; letter-spacing: -0.02em }

.top-bar { background: #1c1917; color: #fafaf9; border-bottom: 3px solid var(--primary) }
.top-bar .brand { font-weight: 800; font-style: italic; text-transform: uppercase }
.me { display: flex; align-items: center; gap: 0.5rem; color: inherit; text-decoration: none }
.whole-width { max-width: none }
.short-form { max-width: 28rem }

.sign-in { width: 100%; max-width: 24rem; margin-inline: auto }
.signed-out { visibility: hidden }
.sign-in-again { width: 26rem; border: 0; background: none; box-shadow: none }
.sign-in-again[open] { display: grid; gap: 1rem }
.sign-in-again > .row { order: -1 }
.sign-in-again::backdrop { background: var(--background) }
fieldset[name=code] { display: contents }

.rally-header > .stack { --gap: 0.375rem; flex: 1 1 18rem; min-width: 0 }
.rally-header h1 { overflow-wrap: anywhere }
.back { display: inline-flex; align-items: center; gap: 0.25rem; font-size: 0.875rem; text-decoration: none }
.facts { display: flex; flex-wrap: wrap; gap: 0.25rem 1rem; margin: 0; padding: 0; list-style: none }
.facts li { display: flex; align-items: center; gap: 0.3rem; margin: 0; color: var(--muted-foreground); font-size: 0.875rem }

/* Two columns, one of which stays in view while the other scrolls. */
.workbench { display: grid; gap: 1.5rem; align-items: start; grid-template-columns: minmax(0, 1fr) }
@media (width >= 60rem) {
  .workbench { grid-template-columns: minmax(0, 5fr) minmax(0, 6fr) }
  .workbench > .stays { position: sticky; top: 5rem }
}

@media (width < 60rem) {
  .map-first > .stays { order: -1 }
}
.car-facts { margin: 0; font-size: 0.8125rem }

.next-step { display: flex; flex-wrap: wrap; align-items: center; justify-content: space-between; gap: 1rem; border-inline-start: 4px solid var(--primary) }
.next-step > :first-child { flex: 1 1 18rem }
.next-step .caption { color: var(--primary); font-weight: 700 }
.next-step h2, .next-step p { margin: 0 }
.next-step p { margin-top: 0.25rem; color: var(--muted-foreground) }

.kind-straight { --kind: light-dark(#57534e, #a8a29e) }
.kind-left, .kind-right { --kind: light-dark(#2563eb, #60a5fa) }
.kind-crest { --kind: light-dark(#a16207, #facc15) }
.kind-icon { display: inline-grid; flex: none; place-items: center; width: 1.875rem; height: 1.875rem; border-radius: 0.375rem; color: var(--kind); background: color-mix(in srgb, var(--kind) 14%, transparent) }

.on-tarmac { --ground: light-dark(#dde9c8, #1f2b1c); --tree: light-dark(#b4cd98, #30432a); --lane: #4b5058 }
.on-gravel { --ground: light-dark(#ece3c4, #2b2719); --tree: light-dark(#c4c894, #3f4226); --lane: #8d7355 }
.on-snow { --ground: light-dark(#eef4f9, #1b2530); --tree: light-dark(#c3d7dc, #2b3d49); --lane: #8499ad }
