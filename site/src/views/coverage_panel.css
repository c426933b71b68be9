aside { display: grid; gap: 2px; padding: 0.5rem }
header { display: flex; align-items: baseline; justify-content: space-between; padding: 0.35rem 0.6rem }
.percent { font-size: 1.4rem; color: var(--primary-text) }
button { height: 2.75rem; padding-inline: 0.6rem; justify-content: space-between; font-size: 0.95rem }
.practicing { background: var(--warning-soft) }
.bars { display: flex; gap: 2px; align-items: end; height: 20px }
.bars span { width: 5px; border-radius: 1.5px; background: var(--accent); transition: background 0.5s }
.bars .lit { background: var(--primary-text) }
small { padding: 0.5rem 0.6rem }
