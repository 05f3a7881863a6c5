.lines { display: contents; }
.lines :global(table :is(tr, th, td)) { --row-background: transparent; background: none; }
i { color: var(--soft-ink); }

/* Only the cells that hold a name may break. */
.named :global(table :is(th, td)) { white-space: nowrap; }
.named :global(table td:nth-child(2)), .named :global(table td::before) { white-space: pre-wrap; }
.named :global(table th:nth-child(n+5):nth-child(-n+8) *) { min-width: 0; max-width: 6.5rem; height: auto; white-space: pre-wrap; overflow-wrap: break-word; text-align: end; }
@media (48rem < width <= 64rem) {
  .named :global(table :is(th, td)) { padding-inline: 0.4rem; }
  .named :global(table td:nth-child(2)) { min-width: 7rem; }
}

/* The table makes each line a card, whose title is the deal's number. */
@media (width <= 48rem) {
  .lines :global(table td:first-child::before) { content: attr(data-label) "\a0" / ""; }
}
