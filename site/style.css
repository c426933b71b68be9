@import "stet/look";

@palette { color: #0b6b47; gray: neutral }

:root {
  --radius: 10px;
  --sign: #0b5d3f;
  --sign-yellow: #ffd84a;
  --asphalt: #39414a;
  --sky: #a9d8f2;
  --horizon: #f2f7e9;
  --far-hill: #dcecd3;
  --near-hill: #c9e2b8;
  --tree: #8fbf88;
  --steel: #7d8b96;
  --ten: #1b57b8;
  --three: #9a4a00;
  background: #f4f1e8;
}

@media (prefers-color-scheme: dark) {
  :root {
    --sky: #0d1730;
    --horizon: #2b3556;
    --far-hill: #212f42;
    --near-hill: #1b2c33;
    --tree: #12221f;
    --steel: #6b7a90;
    --ten: #8ab8ff;
    --three: #ffbe6b;
    background: #101315;
  }
}

body { background: none }

.page { max-width: 76rem; margin: 0 auto; padding: 1rem 1.25rem 3rem; display: grid; gap: 1rem; grid-template-columns: minmax(0, 1fr) }
.page > main { padding: 0 }
.masthead { display: flex; flex-wrap: wrap; gap: 0.25rem 1.25rem; align-items: center; justify-content: space-between }
.masthead h1 { display: flex; gap: 0.6rem; align-items: center; margin: 0; font-size: 1.35rem }
.masthead p { margin: 0 auto 0 0 }
.masthead h1 svg { color: var(--primary-text) }

.panel { --background: var(--card); background: var(--card); border: 1px solid var(--border); border-radius: 16px; overflow: hidden }
.padded { padding: 1.25rem 1.5rem }
.eyebrow { margin: 0; font-size: 0.75rem; font-weight: 700; letter-spacing: 0.07em; text-transform: uppercase; color: var(--muted-foreground) }
.halves { display: grid; gap: 1.25rem 2.5rem; grid-template-columns: repeat(auto-fit, minmax(min(19rem, 100%), 1fr)); align-items: start }

/* A row of large keys, each with a symbol over its meaning. */
.keys { display: grid; grid-auto-flow: column; grid-auto-columns: minmax(0, 1fr); gap: 0.5rem }
.keys button { height: 3.25rem; padding: 0; flex-direction: column; gap: 0; line-height: 1.2; border-bottom-width: 3px; touch-action: manipulation }
.keys b { font-size: 1.1rem }
.keys small { color: var(--muted-foreground) }

@media (max-width: 40rem) {
  .page { padding: 0.6rem 0.6rem 2rem; gap: 0.6rem }
  .masthead h1 { font-size: 1.1rem }
  .masthead [role=tablist] { gap: min(1.25rem, 4vw) }
  .padded { padding: 0.9rem }
}

@media (prefers-reduced-motion: reduce) {
  * { animation: none !important; transition: none !important }
}
