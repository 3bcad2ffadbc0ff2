/*
The booth's layouts, and all that changes from one to another. A window is narrow under 40rem of
width, and low under 38.75rem of height. It has one of these four layouts.

  Layout    Window                                      What it looks like
  Stacked   narrow and at least 50rem high, or          The customers are above the baths.
            under 60rem wide and at least 57rem high
  Squeezed  narrow and under 50rem high                 It's stacked, with less of everything.
  Sideways  low, and not narrow                         The top bar, the customers and the advice
                                                        share a column beside the baths.
  Wide      any other                                   The customers are beside the baths, and the
                                                        advice is under those.

The views' own sheets give the wide layout. They come after this one, so each selector here names a
parent too, in order to outrank them. Within this sheet, a later block overrides an earlier one.

CSS can't name a condition, so a block that's shared by several layouts repeats theirs. To move a
boundary, change it throughout this file, and in `widths` and `heights` in src/layout.tests.
*/

/* Any layout, with little width to spare. */
@media (width < 60rem) {
  body main { --small-text: 0.75rem; padding-inline: 0.3rem }
  main .booth { gap: 3px; border-radius: 12px }
}

/* Wide, but nearly low. Any wider, the booth would be too tall, since its timers still take two lines. */
@media (width < 66rem) and (38.75rem <= height < 40rem) {
  body main { max-width: 60rem }
}

/* Stacked or squeezed: the booth is one column. */
@media (width < 40rem), (width < 60rem) and (height >= 57rem) {
  main .booth { grid-template-columns: minmax(0, 1fr) }
}

/* Stacked, squeezed or sideways: the sign goes, and the customer is beside their faces. */
@media (width < 40rem), (width < 60rem) and (height >= 57rem), (height < 38.75rem) {
  .booth .front { display: grid; grid-template-columns: 7.2rem 1fr; align-items: center; gap: 0.5rem; padding: 0.5rem; font-size: 0.8rem }
  .front .marquee { display: none }
  .front .sitting { gap: 0.3rem }
  .front .latest { grid-column: 1 / -1; min-height: 0; height: 2.9rem }
  .front .reaction .head { width: 2.2rem }
}

/* Stacked or squeezed, where only some countdowns take two lines. The timers mustn't move when one does. */
@media (width < 22.5rem), (width < 25rem) and (height >= 50rem) {
  .front .countdown { min-height: 2.4em; line-height: 1.2 }
}

/* Squeezed or sideways: the waiting line goes, and every row is as short as it can be. */
@media (width < 40rem) and (height < 50rem), (height < 38.75rem) {
  main > header { min-height: 2.4rem }

  .booth .front { grid-template-columns: 5.4rem minmax(0, 1fr); gap: 0.4rem 0.5rem; padding: 0.4rem }
  .front .taken { grid-template-columns: repeat(4, minmax(0, 3.5rem)); gap: 4px }
  .front .queue { display: none }
  .front .latest { height: 2.5rem }
  .front .reaction { padding-block: 0 }
  .front small { font-size: 0.75rem }

  .station .name { padding: 0; line-height: 1.5rem }

  /* This is the width at which stations.css puts a timer on two lines. */
  @container (width < 46rem) {
    .station .readout { grid-template-rows: 10px 1.9rem 1.9rem; padding-bottom: 3px }
    .station .foot { height: 2.6rem; line-height: 1.25 }
  }
}

/* Sideways, or wherever a failed save's whole sentence would crowd the advice. A touch screen's text is larger. */
@media (height < 38.75rem), (width < 66rem), (pointer: coarse) {
  .coach .brief { display: block }
  .coach .full { display: none }
}

/* Sideways, or wherever the advice needs more lines. A failed save lies above Stop arm, and so moves nothing. */
@media (height < 38.75rem), (width < 46rem) {
  .booth .coach { gap: 0.5rem; min-height: 3.9rem; padding-inline: 0.5rem; font-size: 0.85rem }
  .coach .save-notice { position: absolute; inset: auto 0 100% auto; font-size: 0.75rem; line-height: 1 }
}

/* Squeezed. The darkroom's picture is about twice as wide as it's high, and gets the height that's left. */
@media (width < 40rem) and (height < 50rem) {
  main:has(.booth) { padding-inline: 0 }
  main .booth { max-width: max(22.5rem, (100dvh - 25.5rem) * 2); margin-inline: auto }
}

/* Sideways. */
@media (width >= 40rem) and (height < 38.75rem) {
  main:has(.booth) {
    --small-text: 0.75rem;
    --side: clamp(15rem, 30vw, 17rem);
    --stations: max(23rem, (100dvh - 9.75rem) * 2);
    position: relative;
    max-width: calc(var(--side) + var(--stations) + 1rem);
    padding: 2px 0.3rem 2rem;
  }

  main .booth {
    grid-template: "front stations" minmax(0, 1fr) "coach stations" auto / var(--side) minmax(0, 1fr);
    gap: 0 3px;
    border-radius: 12px;
  }

  main > .playing { position: absolute; gap: 0.3rem; width: var(--side); margin: 3px; padding-left: 0.6rem }
  .playing :is(h1, .rota) { display: none }
  .playing .takings { margin: 0 auto 0 0; color: var(--cream) }

  /* The top bar lies over this padding. */
  .booth .front { grid-template: 1fr auto / 45% minmax(0, 1fr); padding-top: 2.4rem }
  .front .latest { height: 4.2rem }

  .booth .behind-wall { display: contents }
  .booth .stations { grid-area: stations; background: var(--panel) }

  .booth .coach { grid-area: coach; grid-template-columns: 1fr auto; min-height: 6rem }
  .booth .coach:not(.refused) { background: var(--night) }
  .coach svg { display: none }

  /* Here there's room for a large customer, above their faces. */
  @media (width >= 60rem) and (height >= 33rem) {
    .booth .front { grid-template: 1fr auto auto / minmax(0, 1fr) }
    .front .cubicle { justify-self: center; width: 13rem }
  }
}
