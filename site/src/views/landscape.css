.landscape { position: relative; z-index: -2 }
svg { position: absolute; bottom: 0; overflow: visible }
.hills { width: 100%; height: 9rem }
.far { fill: var(--far-hill) }
.near { fill: var(--near-hill) }
.trees { left: 1.5%; bottom: 0.6rem; width: 5.5rem; fill: var(--tree) }
.mast { right: 1%; width: 5rem; fill: none; stroke: var(--steel); stroke-width: 2.2; stroke-linecap: round; stroke-linejoin: round }
.mast circle { fill: #ff5a3c; stroke: none }
.waves { stroke: var(--primary-text); opacity: 0.6 }

@media (max-width: 46rem) {
  .hills { height: 6rem }
  .trees { width: 2.8rem }
  .mast { right: 0; width: 2.6rem }
}
