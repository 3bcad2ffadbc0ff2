svg {
  --developer: #f0952b;
  --rinse: #4db8f0;
  --fixer: #a5dc5a;
  display: block;
  width: 100%;
}

.unprocessed { stroke: #8d7a66; stroke-width: 2.5 }
.pencil { font: italic 54px var(--font-heading); fill: #6b5a4c; text-anchor: middle }
.tag { translate: 32px 144px; scale: 1.8 }

.brass { fill: var(--brass); stroke: #6d4712; stroke-width: 2; stroke-linejoin: round }
.rod { stroke: #ded6cf; stroke-width: 5 }
.sleeve { stroke: #a8782a; stroke-width: 11 }
.wheel { fill: #33201e; stroke: #ded6cf; stroke-width: 2.5 }

.drop { stroke: #fffa; stroke-width: 0.8 }
.drop-developer { fill: var(--developer) }
.drop-rinse { fill: var(--rinse) }
.drop-fixer { fill: var(--fixer) }

/* In a small picture, the drops and the marks are drawn larger, so that they can still be read. */
@container (width < 34rem) {
  .drops { scale: 1.6; transform-origin: 0 171px }
  .tag { scale: 2.5 }
}

.leaving { translate: 0 200px }

@media (prefers-reduced-motion: no-preference) {
  .falling { animation: fall 0.3s ease-in forwards }
  .leaving { animation: leave 1s 0.5s ease-in backwards }
}

@keyframes fall { to { translate: 0 30px; opacity: 0.3 } }
@keyframes leave { from { translate: 0 0 } }
