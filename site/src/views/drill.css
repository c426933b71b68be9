.drill { display: grid; grid-template-columns: minmax(0, 1fr) 15.5rem; gap: 1rem; align-items: start }
.direct, .by-hops { box-sizing: border-box; width: 50%; background: var(--card) }

@media (max-width: 64rem) {
  .drill { grid-template-columns: minmax(0, 1fr) }
}

/* On a phone, someone who types has the field just under the sign, so that both fit above the keyboard. */
@media (max-width: 46rem) {
  .direct, .by-hops { width: 100% }
  .direct { order: 1 }
  .direct.preferred { order: -1; margin: 1rem 0.75rem 0; padding-bottom: 0.3rem; border-radius: 14px }
}
