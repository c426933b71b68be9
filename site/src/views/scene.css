.scene {
  position: relative;
  isolation: isolate;
  overflow: clip;
  display: flex;
  flex-wrap: wrap;
  padding-top: 1.5rem;
  background: linear-gradient(var(--sky), var(--horizon) 17rem);
}

.sign {
  position: relative;
  box-sizing: border-box;
  width: min(40rem, 100% - 13rem);
  min-height: 8.5rem;
  margin: 0 auto;
  scroll-margin: 1rem;
  padding: 1rem 1.5rem;
  display: grid;
  gap: 0.4rem;
  align-content: center;
  text-align: center;
  text-wrap: balance;
  color: white;
  background: var(--sign);
  border: 3px solid white;
  border-radius: 14px;
  box-shadow: 0 0 0 4px var(--sign), 0 12px 24px #0003;
}

/* These are the sign's two posts. */
.sign::before { content: ""; position: absolute; z-index: -1; inset: 100% 22% auto; height: 120px; border-inline: 7px solid var(--steel); opacity: 0.45 }

.story { margin: 0; font-size: 1.2rem; line-height: 1.35 }
.story b { color: var(--sign-yellow); white-space: nowrap }
h2 { margin: 0; font-size: 1.5rem; line-height: 1.2; color: inherit }

@media (max-width: 46rem) {
  .scene { padding-top: 1rem }
  .sign::before { display: none }
  .sign { order: -2; width: calc(100% - 2rem); min-height: 7rem; padding: 0.7rem 0.8rem }
  .story { font-size: 1.05rem }
  h2 { font-size: 1.15rem }
}
