.debrief { --column-width: 17rem; --gap: 1rem; margin: 0; padding: 0; list-style: none; align-items: stretch }
.debrief li { display: grid; align-content: start; gap: 0.5rem; margin: 0; padding: 1rem }
.debrief .row { flex-wrap: nowrap }
.debrief p { margin: 0; overflow-wrap: anywhere }
.cost { white-space: nowrap }
.has-slid .cost { color: var(--slide) }
q { font-family: Georgia, serif; font-style: italic; color: var(--foreground) }
