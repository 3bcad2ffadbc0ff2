.coach {
  display: grid;
  grid-template-columns: auto 1fr auto;
  gap: 0.6rem;
  align-items: center;
  min-height: 2.9rem;
  padding: 0.3rem 0.8rem;
  border-top: 1px solid var(--edge);
  background: #0004;
  color: var(--brass);
}

p { margin: 0; color: var(--cream); line-height: 1.25 }
.refused { background: #6b1f1a }
.corner { position: relative; display: flex; gap: 0.8rem; align-items: center }

@media (width < 46rem), (height < 38.75rem) {
  .coach { gap: 0.5rem; min-height: 3.9rem; padding-inline: 0.5rem; font-size: 0.85rem }
}

@media (width >= 40rem) and (height < 38.75rem) {
  .coach { grid-area: coach; grid-template-columns: 1fr auto; min-height: 6rem }
  .coach:not(.refused) { background: var(--night) }
  .coach :global(svg) { display: none }
}
