.meadow { width: 100%; padding-top: 4.5rem }
.parting { display: flex; flex-wrap: wrap; gap: 1rem 2rem; align-items: center; padding-bottom: 0 }
.lesson { flex: 1 1 18rem; margin: 0; font-size: 1rem }

/* A path’s parts would push the other columns out of sight. */
.asked { white-space: normal }

@media (max-width: 40rem) {
  .badge { height: auto; white-space: normal }
}
