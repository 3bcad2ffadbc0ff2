.save-notice { color: var(--overdue); font-weight: 600 }
.brief { display: none; white-space: nowrap }

/* The whole sentence would crowd the advice here. A touch screen's text is larger. */
@media (width < 66rem), (height < 38.75rem), (pointer: coarse) {
  :global(.coach) .brief { display: block }
  :global(.coach) .full { display: none }
}

/* With no room beside Stop arm, it lies in the gap above it, and so moves nothing. */
@media (width < 46rem), (height < 38.75rem) {
  :global(.coach) .save-notice { position: absolute; inset: auto 0 100% auto; font-size: 0.75rem; line-height: 1 }
}
