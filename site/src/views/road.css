.road { width: 100%; font-variant-numeric: tabular-nums }
.air, .lane, .verge { position: relative }
.placed { position: absolute; translate: -50% 0; transition: left 0.45s ease }

.air { height: 114px }

.arc {
  position: absolute;
  bottom: 0;
  box-sizing: border-box;
  container-type: inline-size;
  z-index: 1;
  color: var(--three);
  border: 2.5px solid;
  border-bottom: 0;
  border-radius: 50% 50% 0 0 / 100% 100% 0 0;
  transform-origin: bottom;
  transition: left 0.45s ease, width 0.45s ease;
  animation: spring-up 0.3s ease-out;
}

.arc.ten { z-index: 0; color: var(--ten) }

/* This is the arrowhead, at the end where the hop lands. */
.arc::after { content: ""; position: absolute; bottom: -6px; right: -7px; border: 6px solid transparent; border-top: 10px solid }
.arc.leftward::after { right: auto; left: -7px }

.pill {
  position: absolute;
  top: 0;
  left: 50%;
  translate: -50% -55%;
  padding: 2px 7px;
  font-size: 0.85rem;
  line-height: 1.1;
  text-align: center;
  white-space: nowrap;
  background: var(--card);
  border-radius: 7px;
  box-shadow: 0 1px 3px #0003;
}

.pill span { color: var(--foreground) }

@container (max-width: 56px) {
  .pill { padding: 1px 3px; font-size: 0.72rem }
  .pill span { display: block }
}

@container (max-width: 16px) {
  .pill { padding: 1px 0; font-size: 0.62rem }
  .pill span { display: none }
}

.lane { height: 46px; background: var(--asphalt); border-top: 2px solid #e9ecef }
.lane::before { content: ""; position: absolute; inset: 21px 5.5rem auto; height: 2px; background: repeating-linear-gradient(90deg, #fff5 0 18px, transparent 0 36px) }
.way { position: absolute; top: 13px; font-size: 0.72rem; font-weight: 600; color: #d5dae0 }
.weaker { left: 0.6rem }
.stronger { right: 0.6rem }
.start-line { width: 4px; height: 100%; background: #e9ecef }
.finish-line { width: 11px; height: 100%; background: repeating-conic-gradient(#fff 0 25%, #14171a 0 50%) 0 0 / 11px 11px }
.cone { z-index: 3; bottom: 6px; width: 22px; height: 28px; background: linear-gradient(#ff6a2b 35%, #fff 0 58%, #ff6a2b 0); clip-path: polygon(42% 0, 58% 0, 85% 88%, 100% 88%, 100% 100%, 0 100%, 0 88%, 15% 88%) }
.van { z-index: 2; bottom: 3px; width: 64px }
.van svg { display: block; width: 100% }
.van.leftward svg { scale: -1 1 }

.verge { height: 34px; color: #c3cad2; background-color: #22272d; background-image: linear-gradient(90deg, #fff7 1px, transparent 0); background-repeat: repeat-x; transition: background-size 0.45s ease }
.verge span { top: 8px; padding: 0 5px; font-size: 0.85rem; line-height: 21px; border-radius: 5px }

/* A tag steps aside when the van's own would cover it. */
.tag { left: max(var(--mark), var(--van) + 2.7rem); font-weight: 700; color: #14171a; background: #e9ecef }
.tag.behind { left: min(var(--mark), var(--van) - 2.7rem) }
.tag.here { background: var(--sign-yellow) }
.tag.wrong { background: #ff9d73 }

@keyframes spring-up {
  from { scale: 1 0.2; opacity: 0 }
}

@media (max-width: 40rem) {
  .van { width: 48px; bottom: 6px }
  .way { display: none }
  .lane::before { inset-inline: 0 }
}
