/* The parts hang on one wire, which runs down from outside to the meter. */
.path-plan { position: relative; justify-self: center; display: grid; width: min(19rem, 100%); box-sizing: border-box; padding-left: 1.1rem; text-align: left; line-height: 1.35 }
.path-plan::before { content: ""; position: absolute; left: 4px; top: 0.3rem; bottom: 0.6rem; width: 2px; background: white }
.path-plan::after { content: ""; position: absolute; left: 0; bottom: 0.2rem; border: 5px solid transparent; border-top: 8px solid white; border-bottom: 0 }
.terminus { font-size: 0.8rem; font-weight: 700; letter-spacing: 0.07em; text-transform: uppercase; opacity: 0.85 }
ol { margin: 0; padding: 0; list-style: none }
.part { position: relative; display: flex; flex-wrap: wrap; gap: 0 0.5rem; justify-content: space-between; margin: 0; font-size: 1.05rem }
.part::before { content: ""; position: absolute; left: -1.1rem; top: 0.36em; box-sizing: border-box; width: 10px; height: 10px; background: var(--sign-yellow); border-radius: 2px }
.part b { margin-left: auto; color: var(--sign-yellow); white-space: nowrap }

@media (max-width: 46rem) {
  .part { font-size: 0.95rem }
}
