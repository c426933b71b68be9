.meadow { width: 100%; padding-top: 4.5rem }
.parting { display: flex; flex-wrap: wrap; gap: 1rem 2rem; align-items: center; padding-bottom: 0 }
.lesson { flex: 1 1 18rem; margin: 0; font-size: 1rem }
