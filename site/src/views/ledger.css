.ledger { width: 100%; padding-inline: max(0px, (100% - 42rem) / 2) }
.ledger :global(tbody tr:last-child td) { color: var(--brass); font-weight: 700 }

/* The headings wrap, so that a phone shows all four amounts. */
@media (width < 40rem) {
  .ledger :global(:is(th, td)) { padding-inline: 0.35rem }
  .ledger :global(:is(th, th *)) { white-space: normal }
}
