/* This is the wide layout. What the others change is in site/layouts.css. */

/* The width follows the window's height, so that the whole booth is in view while it's played. */
main {
  max-width: clamp(62rem, (100dvh - 17rem) * 2.05 + 20rem, 92rem);
  margin: 0 auto;
  padding: 0 1rem 2rem;
  background: none;
  color: inherit;
}

.booth {
  display: grid;
  grid-template-columns: minmax(15.5rem, 23%) minmax(0, 1fr);
  gap: 8px;
  overflow: hidden;
  border: 3px solid #7a5426;
  border-radius: 18px;
  outline: none;
  scroll-margin-top: 4rem;
  background: #7a5426;
  box-shadow: 0 1rem 3rem #000a;
}

.behind-wall { background: var(--panel) }
