/* This is the wide layout. What the others change is in site/layouts.css. */

.stations {
  position: relative;
  display: grid;
  grid-template-columns: repeat(6, minmax(0, 1fr));
  container-type: inline-size;
  font-variant-numeric: tabular-nums;
  user-select: none;
}

.scene { position: absolute; inset: 0 0 auto }

.lever {
  --tone: var(--dim);
  position: relative;
  display: block;
  width: 100%;
  padding: 0;
  border-radius: 0;
  background: none;
  text-align: center;
  outline-offset: -3px;
  touch-action: manipulation;
}

/* A click would be lost if the label under the pointer were replaced before it ended. */
.lever > * { pointer-events: none }

@media (hover: hover) {
  .lever:hover { background: linear-gradient(#ffffff05, #ffffff14) }
}

.ready { --tone: var(--ready) }
.urgent { --tone: var(--urgent) }
.overdue { --tone: var(--overdue) }

/* This is the station's share of the darkroom's picture. */
.above {
  position: relative;
  display: flex;
  gap: 2px;
  align-items: center;
  justify-content: center;
  aspect-ratio: 150 / 440;
}

:is(.ready, .urgent, .overdue):not(.lifted) .above {
  background: linear-gradient(transparent 70%, color-mix(in srgb, var(--tone) 30%, transparent));
  box-shadow: 0 -5px var(--tone) inset;
}

.order {
  width: 1.7em;
  border-radius: 50%;
  background: var(--cream);
  color: var(--night);
  font-weight: 700;
  line-height: 1.7;
  box-shadow: 0 0 0 2px var(--night);
}

/* This lies over the empty bath, since a small window has no room for a row. */
.placard { position: absolute; inset: auto 0 5%; display: grid; justify-content: center }

.placard .next {
  padding: 0.2em 0.5em;
  border-radius: 6px;
  background: #170d0ee6;
  color: var(--dim);
  font-size: 0.85rem;
  line-height: 1.15;
}

.placard b { display: block }
.next b { color: var(--cream) }

.name { display: block; padding: 0.55rem 0; font: 700 0.95rem var(--font-heading) }
kbd { margin-right: 0.4em; vertical-align: 0.1em }

.readout {
  display: grid;
  grid-template: 10px 1.7em 2.2em / minmax(0, 1fr);
  gap: 3px;
  align-items: center;
  padding: 0 8% 0.3rem;
  font-size: 0.85rem;
}

.count { grid-row: span 2; color: var(--dim) }
.count b { color: var(--cream); font-size: 1.5em }
.time { color: var(--tone); white-space: nowrap }

.job {
  display: grid;
  grid-row: 3;
  place-items: center;
  height: 100%;
  border-radius: 6px;
  background: #0003;
  color: var(--dim);
  line-height: 1.05;
}

.possible { background: #5a3a31; color: var(--cream); font-weight: 600; box-shadow: 0 2px #0008 }
.advised { background: var(--brass); color: var(--night) }

@media (forced-colors: active) {
  .possible { outline: 1px solid; outline-offset: -1px }
  .advised { forced-color-adjust: none; background: Highlight; color: HighlightText; box-shadow: none }
}

.foot {
  display: flex;
  flex-wrap: wrap;
  gap: 0 0.5em;
  align-items: center;
  justify-content: center;
  height: 2.1rem;
  margin: 0;
  color: var(--dim);
  font-size: 0.78rem;
  text-align: center;
}

.foot button { min-height: 1.5rem; height: 1.5rem; padding: 0 0.6em; font-size: inherit }
.weak { color: var(--urgent); font-weight: 700 }

@container (width < 46rem) {
  kbd { display: none }
  .name { font: 700 clamp(0.75rem, 2.9cqw, 0.9rem) var(--font-sans) }
  .readout { grid-template-rows: 10px 2.8em 3.6em; padding-inline: 3px; font-size: var(--small-text, 0.7rem) }
  .placard .next { padding-inline: 3px; font-size: 0.75rem }
  .time { white-space: normal; line-height: 1.2; text-wrap: balance }
  .time b, .count b, .next b { display: block; white-space: nowrap }
  .foot { align-content: start; height: 3rem; font-size: var(--small-text, 0.7rem) }
}

@container (width < 40rem) {
  .foot { flex-flow: column; justify-content: start }
}

@container (width < 25rem) {
  .name, .job, .next, .time b { letter-spacing: -0.04em }
  .readout { padding-inline: 2px }
  .job { margin-inline: -1px }
  .refills { padding-inline: 0.4rem }
}
