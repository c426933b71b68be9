.entries, .findings { display: grid; gap: 0.75rem; grid-template-columns: minmax(0, 1fr) }
h2 { outline: none }
ol { margin: 0; padding: 0; list-style: none }
.refusal { margin: 0; color: var(--warning); font-weight: 600 }
.refusal:empty { margin-top: -0.75rem }
.levels { display: grid; grid-template-columns: repeat(auto-fit, minmax(min(10rem, 100%), 1fr)); gap: 0.75rem 1rem; margin-top: 0.5rem }
.level { display: grid; grid-template-columns: auto minmax(0, 1fr); gap: 0.3rem 0.5rem }
.level label { grid-column: 1 / -1 }
.level input { width: 100%; min-width: 0; font-weight: 700 }
h3 { display: flex; gap: 0.5rem; align-items: center; margin: 0 0 0.4rem; font-size: 1.25rem }
.passing { color: var(--success) }
.failing { color: var(--destructive) }
.finding { margin: 0; font-size: 1.1rem }
.finding b { white-space: nowrap }
.drilling { margin: -0.4rem 0 0; color: var(--muted-foreground) }
.drilling b { color: var(--warning) }
