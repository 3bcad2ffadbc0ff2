.close-up { width: 50rem; max-width: calc(100vw - 1rem) }

.spread { --height: min(36rem, 68dvh); display: grid; grid-template-columns: 1fr 1fr; gap: 1rem 1.8rem }

#loupe { position: relative; overflow: hidden; height: var(--height); border-radius: 10px; background: var(--night) }
.sheet { width: calc(var(--height) * 0.23); margin: auto }

h2 { margin: 0 0 0.3rem; font: 700 1.6rem var(--font-heading) }
h3 { margin: 1.2rem 0 0; font: 700 1.1rem var(--font-heading) }
q { color: var(--brass); font: italic 1.1rem var(--font-heading) }
p { margin: 0 }
.receipt { margin-top: 0.5rem; color: var(--dim) }

ol { display: grid; gap: 1.2rem; margin: 0.8rem 0 0; padding: 0 }
li { display: grid; gap: 0.5rem }
.figures { display: flex; flex-wrap: wrap; gap: 0 0.5rem; align-items: baseline; justify-content: space-between }
small { color: var(--ready) }
.cause { color: var(--overdue) }

@media (width < 40rem) {
  .spread { --height: 36dvh; grid-template-columns: 1fr }
  h3 { margin-top: 0.6rem }
  ol { gap: 0.6rem; margin-top: 0.4rem }
}
