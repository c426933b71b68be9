.verdict { display: grid; gap: 0.9rem; justify-items: start }
#finding { display: grid; gap: 0.4rem }
h3 { display: flex; gap: 0.5rem; align-items: center; margin: 0; font-size: 1.25rem }
.right h3 { color: var(--success) }
.slipped h3 { color: var(--destructive) }
p { margin: 0; font-size: 1rem }
.answer { font-size: 1.1rem }
.answer b { white-space: nowrap }
