/* This is the wide layout. What the others change is in site/layouts.css. */

.front {
  display: flex;
  flex-direction: column;
  gap: 0.7rem;
  padding: 0.9rem;
  background: linear-gradient(160deg, #21625f, #133b3e);
  font-size: 0.88rem;
}

p { margin: 0 }

/* The dotted outline is the row of bulbs. */
.marquee {
  margin: 0;
  padding: 1rem 0;
  border-radius: 14px;
  outline: 6px dotted #ffe9a8;
  outline-offset: -11px;
  background: #a32620;
  color: #fff3cf;
  font: 700 1.6rem/1.3 var(--font-heading);
  letter-spacing: 0.14em;
  text-align: center;
  text-shadow: 0 0 12px #ffb347;
  text-transform: uppercase;
}

.cubicle {
  position: relative;
  overflow: hidden;
  aspect-ratio: 1;
  border: 3px solid var(--brass);
  border-radius: 10px;
  background: var(--night);
}

.curtain {
  position: absolute;
  inset-block: 0;
  width: 15%;
  background: repeating-linear-gradient(to right, #70141a 0, #c02e2e 8px, #70141a 15px);
  box-shadow: 0 0 12px #000a;
  transition: width 0.8s, border-radius 0.8s;
}

.left { left: 0; border-bottom-right-radius: 70% 85% }
.right { right: 0; border-bottom-left-radius: 70% 85% }
.closed .curtain { width: 50%; border-radius: 0 }

.flash { position: absolute; inset: 0; background: #fff; opacity: 0 }

.sitting { display: grid; grid-template-columns: minmax(0, 1fr); gap: 0.5rem; align-content: space-between; min-width: 0 }

.taken { display: grid; grid-template-columns: repeat(4, minmax(0, 4.5rem)); gap: 6px; margin: 0; padding: 0 }

.taken li {
  display: grid;
  place-items: center;
  overflow: hidden;
  margin: 0;
  aspect-ratio: 1;
  border-radius: 4px;
  background: #0004;
  color: #9cc7c1;
}

.queue { display: flex; align-items: center; height: 2.5rem; white-space: nowrap }
.head { flex: none; overflow: hidden; width: 3rem; border-radius: 50% }

/* In a long line the heads overlap, and the marks under them never do. */
.place { position: relative; flex: 0 1 1.9rem; min-width: 0.95rem; height: 100% }
.place .head { position: absolute; width: 1.9rem; border: 2px solid #174649 }
.place > :global(.paper-mark) { position: absolute; bottom: 0; width: 100%; height: 1.15rem }
.length { color: #b5d8d2 }
.place + .length { margin-left: 1.1rem }

.latest {
  display: grid;
  align-items: center;
  min-height: 4.6rem;
  margin-top: auto;
  border-radius: 10px;
  background: #0004;
}

.latest > p { color: #9cc7c1; font: italic 0.95rem var(--font-heading); text-align: center }

.reaction {
  display: flex;
  gap: 0.6rem;
  align-items: center;
  height: 100%;
  padding: 0.3rem 0.6rem;
  border-radius: inherit;
  background: var(--cream);
  color: var(--night);
  line-height: 1.25;
}

q { font-weight: 700 }
small { display: block; color: #5e463b }

@media (prefers-reduced-motion: no-preference) {
  .flash { animation: flash 0.5s ease-out }
  .sitter { animation: sit-down 0.5s ease-out }
  .reaction { animation: pop 0.35s ease-out }
}

@keyframes flash { from { opacity: 0.95 } }
@keyframes sit-down { from { translate: -100% 0 } }
@keyframes pop { from { scale: 0.8; opacity: 0 } }
