/* The width follows the window's height, so that the whole booth is in view while it's played. */
main {
  max-width: clamp(62rem, (100dvh - 17rem) * 2.05 + 20rem, 92rem);
  margin: 0 auto;
  padding: 0 1rem 2rem;
  background: none;
  color: inherit;
}

.booth {
  display: grid;
  grid-template-columns: minmax(15.5rem, 23%) minmax(0, 1fr);
  gap: 8px;
  overflow: hidden;
  border: 3px solid #7a5426;
  border-radius: 18px;
  outline: none;
  scroll-margin-top: 4rem;
  background: #7a5426;
  box-shadow: 0 1rem 3rem #000a;
}

section { background: var(--panel) }

@media (width < 60rem) {
  main { --small-text: 0.75rem; padding-inline: 0.3rem }
  .booth { gap: 3px; border-radius: 12px }
}

/* Any wider, the booth would be just too tall here, since its timers still take two lines. */
@media (width < 66rem) and (38.75rem <= height < 40rem) {
  main { max-width: 60rem }
}

/* In a narrow window, the customers are above the baths. */
@media (width < 40rem), (width < 60rem) and (height >= 57rem) {
  .booth { grid-template-columns: minmax(0, 1fr) }
}

/* The darkroom's picture is about twice as wide as it's high, and gets the height that's left. */
@media (width < 40rem) and (height < 50rem) {
  main:has(.booth) { padding-inline: 0 }
  .booth { max-width: max(22.5rem, (100dvh - 25.5rem) * 2); margin-inline: auto }
}

/* In a low window, the top bar, the customers and the advice share a column beside the baths. */
@media (width >= 40rem) and (height < 38.75rem) {
  main:has(.booth) {
    --small-text: 0.75rem;
    --side: clamp(15rem, 30vw, 17rem);
    --stations: max(23rem, (100dvh - 9.75rem) * 2);
    position: relative;
    max-width: calc(var(--side) + var(--stations) + 1rem);
    padding: 2px 0.3rem 2rem;
  }

  main:has(.booth) > :global(header) { position: absolute; width: var(--side); margin: 3px }

  .booth {
    grid-template: "front stations" minmax(0, 1fr) "coach stations" auto / var(--side) minmax(0, 1fr);
    gap: 0 3px;
    border-radius: 12px;
  }

  section { display: contents }
}
