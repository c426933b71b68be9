li { display: grid; grid-template-columns: auto minmax(0, 1fr) minmax(0, 1.7fr) auto; gap: 0.4rem 0.5rem; align-items: center; margin: 0; padding: 0.5rem 0; border-bottom: 1px solid var(--border) }
.place { white-space: nowrap; font-variant-numeric: tabular-nums }
.figures { display: grid; grid-template-columns: repeat(2, minmax(0, 1fr)); gap: 0.5rem }
select, .input, input { width: 100%; min-width: 0 }

@media (max-width: 64rem) {
  li { grid-template-columns: auto minmax(0, 1fr) auto }
  .figures { grid-area: 2 / 2 / auto / -1 }
}
