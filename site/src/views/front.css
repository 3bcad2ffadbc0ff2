.front {
  display: flex;
  flex-direction: column;
  gap: 0.7rem;
  padding: 0.9rem;
  background: linear-gradient(160deg, #21625f, #133b3e);
  font-size: 0.88rem;
}

p { margin: 0 }

/* The dotted outline is the row of bulbs. */
.marquee {
  margin: 0;
  padding: 1rem 0;
  border-radius: 14px;
  outline: 6px dotted #ffe9a8;
  outline-offset: -11px;
  background: #a32620;
  color: #fff3cf;
  font: 700 1.6rem/1.3 var(--font-heading);
  letter-spacing: 0.14em;
  text-align: center;
  text-shadow: 0 0 12px #ffb347;
  text-transform: uppercase;
}

.cubicle {
  position: relative;
  overflow: hidden;
  aspect-ratio: 1;
  border: 3px solid var(--brass);
  border-radius: 10px;
  background: var(--night);
}

.curtain {
  position: absolute;
  inset-block: 0;
  width: 15%;
  background: repeating-linear-gradient(to right, #70141a 0, #c02e2e 8px, #70141a 15px);
  box-shadow: 0 0 12px #000a;
  transition: width 0.8s, border-radius 0.8s;
}

.left { left: 0; border-bottom-right-radius: 70% 85% }
.right { right: 0; border-bottom-left-radius: 70% 85% }
.closed .curtain { width: 50%; border-radius: 0 }

.flash { position: absolute; inset: 0; background: #fff; opacity: 0 }

.sitting { display: grid; grid-template-columns: minmax(0, 1fr); gap: 0.5rem; align-content: space-between; min-width: 0 }

.taken { display: grid; grid-template-columns: repeat(4, minmax(0, 4.5rem)); gap: 6px; margin: 0; padding: 0 }

.taken li {
  display: grid;
  place-items: center;
  overflow: hidden;
  margin: 0;
  aspect-ratio: 1;
  border-radius: 4px;
  background: #0004;
  color: #9cc7c1;
}

.queue { display: flex; align-items: center; height: 2.5rem; white-space: nowrap }
.head { flex: none; overflow: hidden; width: 3rem; border-radius: 50% }

/* In a long line the heads overlap, and the marks under them never do. */
.place { position: relative; flex: 0 1 1.9rem; min-width: 0.95rem; height: 100% }
.place .head { position: absolute; width: 1.9rem; border: 2px solid #174649 }
.place > :global(.paper-mark) { position: absolute; bottom: 0; width: 100%; height: 1.15rem }
.length { color: #b5d8d2 }
.place + .length { margin-left: 1.1rem }

.latest {
  display: grid;
  align-items: center;
  min-height: 4.6rem;
  margin-top: auto;
  border-radius: 10px;
  background: #0004;
}

.latest > p { color: #9cc7c1; font: italic 0.95rem var(--font-heading); text-align: center }

.reaction {
  display: flex;
  gap: 0.6rem;
  align-items: center;
  height: 100%;
  padding: 0.3rem 0.6rem;
  border-radius: inherit;
  background: var(--cream);
  color: var(--night);
  line-height: 1.25;
}

q { font-weight: 700 }
small { display: block; color: #5e463b }

@media (prefers-reduced-motion: no-preference) {
  .flash { animation: flash 0.5s ease-out }
  .sitter { animation: sit-down 0.5s ease-out }
  .reaction { animation: pop 0.35s ease-out }
}

@keyframes flash { from { opacity: 0.95 } }
@keyframes sit-down { from { translate: -100% 0 } }
@keyframes pop { from { scale: 0.8; opacity: 0 } }

@media (width < 40rem), (width < 60rem) and (height >= 57rem), (height < 38.75rem) {
  .front { display: grid; grid-template-columns: 7.2rem 1fr; align-items: center; gap: 0.5rem; padding: 0.5rem; font-size: 0.8rem }
  .marquee { display: none }
  .sitting { gap: 0.3rem }
  .latest { grid-column: 1 / -1; min-height: 0; height: 2.9rem }
  .reaction .head { width: 2.2rem }
}

@media (height < 38.75rem), (width < 40rem) and (height < 50rem) {
  .front { grid-template-columns: 5.4rem minmax(0, 1fr); gap: 0.4rem 0.5rem; padding: 0.4rem }
  .taken { grid-template-columns: repeat(4, minmax(0, 3.5rem)); gap: 4px }
  .queue { display: none }
  .latest { height: 2.5rem }
  .reaction { padding-block: 0 }
  small { font-size: 0.75rem }
}

/* Here only some countdowns take two lines, and the timers below mustn't move when one does. */
@media (width < 22.5rem), (width < 25rem) and (height >= 50rem) {
  .countdown { min-height: 2.4em; line-height: 1.2 }
}

/* The top bar lies over the padding. */
@media (width >= 40rem) and (height < 38.75rem) {
  .front { grid-template: 1fr auto / 45% minmax(0, 1fr); padding-top: 2.4rem }
  .latest { height: 4.2rem }
}

@media (width >= 60rem) and (33rem <= height < 38.75rem) {
  .front { grid-template: 1fr auto auto / minmax(0, 1fr) }
  .cubicle { justify-self: center; width: 13rem }
}
