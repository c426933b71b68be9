form { display: grid; gap: 0.6rem; max-width: none }
.entry { display: grid; grid-template-columns: 3.25rem minmax(0, 1fr); gap: 0.5rem }
.entry > * { height: 3.25rem; font-size: 1.25rem }
.entry input { width: 100%; font-weight: 700; font-variant-numeric: tabular-nums }
.entry input::placeholder { font-size: 1rem; font-weight: 400 }
.below { display: flex; gap: 0.5rem; align-items: start; justify-content: space-between }
.below button { flex: none; text-decoration: underline }
.nudge { margin: 0; color: var(--warning); font-weight: 600 }
