/* The wheel can bring the baths back into view before the player carries on. */
.pause { width: 54rem; max-width: calc(100vw - 1rem); padding-bottom: 0; overscroll-behavior: auto }

@media (width >= 50rem) {
  .pause :global(dl.shortcuts) { display: grid; grid-template-columns: repeat(4, 1fr); column-gap: 1.5rem }
}

/* The buttons stay in view, so their focus doesn't scroll the papers out of a small window. */
footer { position: sticky; z-index: 3; bottom: 0; padding-block: 0.6rem 1rem; background: var(--panel) }
