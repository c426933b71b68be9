.working { display: grid; gap: 0.5rem; font-variant-numeric: tabular-nums }
ol { display: grid; grid-template-columns: auto auto 1fr auto; gap: 0.25rem 0.9rem; margin: 0; padding: 0 }
li { display: grid; grid-column: 1 / -1; grid-template-columns: subgrid; align-items: center; margin: 0; font-size: 0.95rem; text-align: right }
.hop { color: var(--three) }
.hop.ten { color: var(--ten) }
.track { height: 0.85rem; background: var(--secondary); border-radius: 3px; overflow: hidden }
.power { display: block; min-width: 1px; height: 100%; background: var(--primary-text) }
li:last-child :is(.landing, .ratio) { font-weight: 700 }
.sums { margin: 0; font-size: 0.95rem }
.sums b { white-space: nowrap }
