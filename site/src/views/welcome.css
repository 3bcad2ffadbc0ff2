.welcome {
  display: grid;
  grid-template-columns: 1fr 1.1fr;
  gap: 1.5rem 3.5rem;
  align-content: center;
  align-items: center;
  min-height: calc(100dvh - 2rem);
  padding: 2rem 1rem 0;
  outline: none;
}

h1 { margin: 0; font: italic 400 clamp(1.4rem, 2.6vw, 2.1rem)/1.1 var(--font-heading) }

h1 span {
  display: block;
  color: var(--brass);
  font: 700 1.9em/1.1 var(--font-heading);
  text-shadow: 0 0 2rem #ff5a3366;
}

.lead { margin: 0.9rem 0; font-size: 1.15rem }
ol { display: grid; gap: 0.4rem; margin: 0 0 1.5rem; padding-left: 1.3rem; color: var(--dim); font-size: 1rem }
li b, li::marker { color: var(--cream); font-weight: 700 }

.rotas { display: grid; grid-template-columns: repeat(auto-fit, minmax(8rem, 1fr)); gap: 0.7rem }

/* Tickets in a row are equally tall, whichever of them has an album below it. */
.offer { display: grid; grid-row: span 2; grid-template-rows: subgrid }
.rotas:not(:has(.ticket + button)) .offer { grid-row: auto }

.ticket {
  display: grid;
  grid-template: 1fr repeat(3, auto) / 1fr;
  gap: 0.3rem;
  padding: 0.8rem 0.9rem 0.6rem;
  border-radius: 10px;
  background: var(--cream);
  color: var(--night);
  transition: translate 0.15s;
}

.ticket:hover { translate: 0 -3px }
.first { background: var(--brass) }
.ticket b { font: 700 1rem var(--font-heading) }
.ticket small { color: #45302a }
.stub { padding-top: 0.4rem; border-top: 2px dotted #0005; font-weight: 700 }

section { grid-column: 1 / -1; min-width: 0; padding: 1rem 1.2rem; border-radius: 16px; background: var(--panel) }
h2 { margin: 0; font: 700 1.15rem var(--font-heading) }
section > p { margin: 0.2rem 0 0.5rem; color: var(--dim) }

/* The samples are pegged to a line. */
.samples {
  display: grid;
  grid-template-columns: repeat(4, minmax(0, 1fr));
  gap: 4%;
  padding: 6px 3% 0;
  border-top: 2px solid #8b7773;
}

figure { position: relative; margin: 0; transform-origin: top; rotate: 1deg }
figure:nth-child(even) { rotate: -1deg }

figure::before {
  content: "";
  position: absolute;
  inset: -20px 45% auto;
  height: 30px;
  border-radius: 2px;
  background: linear-gradient(#d09a56 40%, #666 0 48%, #b57f3f 0);
  box-shadow: 0 2px 3px #0008;
}

figcaption { margin-top: 0.6rem; color: var(--dim); font: italic clamp(0.8rem, 1.3vw, 1.05rem) var(--font-heading); text-align: center }

@media (prefers-reduced-motion: no-preference) {
  figure { animation: sway 3.5s ease-in-out infinite alternate }
  figure:nth-child(even) { animation-duration: 4.3s }
}

@keyframes sway { to { rotate: 0deg } }

@media (width < 52rem) {
  .welcome { grid-template-columns: 1fr }
  .samples { justify-self: center; width: min(100%, 17rem) }
  .lead { font-size: 1rem }
  ol { font-size: 0.9rem }
  .rotas { grid-template-columns: 1fr }
  .offer { grid-row: auto; grid-template-rows: none; gap: 0.3rem }
}
