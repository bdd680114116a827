.stage-list { display: grid; grid-template-columns: repeat(auto-fill, minmax(min(18rem, 100%), 1fr)); gap: 0.75rem; padding: 0; list-style: none }
.stage-list > li { position: relative; margin: 0; padding: 0.75rem 1rem; border-inline-start: 0.375rem solid var(--lane) }
.stage-list > li:hover { border-color: var(--primary) }
.stage-list h3 { margin: 0 0 0.25rem }
.stage-list a::after { content: ""; position: absolute; inset: 0 }
