.kept-album { padding-top: 1.2rem }

.album {
  margin-top: 1.2rem;
  padding: 1.2rem 1.2rem 1.6rem;
  border-left: 1rem solid #6d2420;
  border-radius: 6px 16px 16px 6px;
  background: linear-gradient(to right, #0003, transparent 1.5rem), #d9c5a0;
  color: #33201a;
  text-align: center;
}

h2 { margin: 0; font: italic 700 1.4rem var(--font-heading) }
p { margin: 0.3rem 0 0 }

ol {
  display: grid;
  grid-template-columns: repeat(auto-fit, minmax(5.4rem, 1fr));
  gap: 1.8rem 0.9rem;
  align-items: start;
  margin: 1.6rem auto 0;
  padding: 0;
  list-style: none;
}

li { margin: 0 }

li button { display: block; width: 100%; padding: 0; background: none; cursor: zoom-in; transition: translate 0.15s }
li button:hover { translate: 0 -4px }
li button:focus-visible { outline: 3px solid #6d2420; outline-offset: 5px }

.mount {
  display: grid;
  place-items: center;
  aspect-ratio: 112 / 450;
  border: 2px dashed #a58d66;
  border-radius: 4px;
  color: #7d6644;
  font: italic 1.5rem var(--font-heading);
}

.taped { position: relative; display: block; rotate: -1.2deg }
.taped :global(.print) { filter: drop-shadow(0 3px 4px #0006) }
li:nth-child(even) .taped { rotate: 1deg }
li:nth-child(3n) .taped { rotate: 0.2deg }

.taped::after {
  content: "";
  position: absolute;
  inset: -0.7rem 24% auto;
  height: 1.1rem;
  background: #fff5c9b0;
  rotate: 4deg;
  box-shadow: 0 1px 2px #0003;
}

.paper, .caption { display: block; font-size: 0.85rem; text-align: center }
.paper { margin-top: 0.7rem; font-family: var(--font-heading); font-style: italic }
.grade-perfect { color: #14562d }
.grade-spoiled { color: #8d1a12 }
