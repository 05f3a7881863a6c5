.lines { display: contents; }
.lines :global(table :is(tr, th, td)) { --row-background: transparent; background: none; }
i { color: var(--soft-ink); }

/* Only the cells that hold a name may break. */
.named :global(table :is(th, td)) { white-space: nowrap; }
.lines :global(table td:nth-child(2)), .named :global(table td::before) { white-space: pre-wrap; }
.lines :global(table th:nth-child(n+5):nth-child(-n+8) *) { min-width: 0; max-width: 100%; height: auto; white-space: pre-wrap; overflow-wrap: break-word; text-overflow: clip; text-align: end; }
.lines :global(table th:nth-child(n+5):nth-child(-n+8) button) { max-width: min(6.5rem, 12.5vw); }

/* Joined emoji can't break, so a name that's wider than its place is cut off, and moves no figure. */
span { display: grid; grid-template-columns: minmax(0, auto); overflow-x: clip; }
.named :global(table td), .named :global(table td::before) { min-width: 0; overflow-x: clip; }

/* All nine columns have to fit a tablet, or a phone on its side, so the arrows go under the headings. */
@media (48rem < width <= 64rem) {
  .lines :global(table :is(th, td)) { padding-inline: 0.25rem; font-size: 0.875rem; }
  .lines :global(table th) { vertical-align: bottom; }
  .lines :global(table th button) { flex-direction: column; align-items: end; gap: 0; height: auto; padding-block: 0.2rem; }
  .lines :global(table th:nth-child(2) button) { align-items: start; }
  .named :global(table td:nth-child(2)) { min-width: 6rem; }
}

/* Below that, the table makes each line a card, whose title is the deal's number. */
@media (width <= 48rem) {
  .lines :global(table td:first-child::before) { content: attr(data-label) "\a0" / ""; }
}
