.welcome { display: grid; grid-template-columns: repeat(auto-fit, minmax(min(20rem, 100%), 1fr)); align-items: center; gap: 2.5rem; padding-block: clamp(0rem, 5vw, 4rem) }
h1 { font-size: clamp(2.5rem, 6vw, 4rem); line-height: 1 }
h1 span { display: block; color: var(--primary-text) }
.pitch { max-width: 28rem; font-size: 1.25rem; color: var(--muted-foreground) }
.samples { --gap: 0.5rem; max-width: 21rem; rotate: -2deg }
