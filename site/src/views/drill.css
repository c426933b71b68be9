.drill { display: grid; grid-template-columns: minmax(0, 1fr) 15.5rem; gap: 1rem; align-items: start }

@media (max-width: 64rem) {
  .drill { grid-template-columns: minmax(0, 1fr) }
}
