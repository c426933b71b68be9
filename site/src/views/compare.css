.readings { display: grid; gap: 1.25rem }
.reading { display: grid; grid-template-columns: 1fr auto; gap: 0.3rem; align-items: baseline }
.reading > b { font-size: 1.3rem; font-variant-numeric: tabular-nums }
.slider { grid-column: 1 / -1; display: grid; grid-template-columns: 2.75rem 1fr 2.75rem; gap: 0.75rem; align-items: center }
.slider button { height: 2.75rem; font-size: 1.3rem; touch-action: manipulation }
.slider input { width: 100% }
