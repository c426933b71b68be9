.worked-answer { display: grid; gap: 1.25rem }
.walk { display: grid; gap: 0.5rem; font-size: 0.95rem; font-variant-numeric: tabular-nums }
ol { margin: 0; padding: 0 }
li { display: flex; gap: 0.9rem; align-items: baseline; justify-content: space-between; margin: 0; padding: 0.2rem 0; border-bottom: 1px solid var(--border) }
.step { text-wrap: balance }
li:first-child .step { color: var(--muted-foreground) }
li:last-child .reached { font-weight: 700 }
.reached, b { white-space: nowrap }
.total { margin: 0 }
