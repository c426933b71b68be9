.pad { display: grid; gap: 0.6rem; outline: none }
.keys b { color: var(--three) }
.keys .ten b { color: var(--ten) }
.finish { display: grid; grid-template-columns: 3.25rem minmax(0, 1fr); gap: 0.5rem }
.finish button { height: 3.25rem; font-size: 1rem }
.tally { margin: 0; font-size: 0.95rem }
.tally b { white-space: nowrap }
