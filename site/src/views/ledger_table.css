/* The ledger's table, on its own screen and in "Deals so far". Its columns have these classes:

   .deal-number   the first
   .rug-name      the second, which begins with the seller's name between friends
   .figure        the other seven
   .of-party      the four figures whose headings name the player or the opponent

   Each class is on the column's cells, and on the button in its heading. */

/* At any width */

.lines { display: contents; }
.lines :global(table :is(tr, th, td)) { --row-background: transparent; background: none; }
.stand-in { color: var(--soft-ink); }

/* In the dialog, the lines scroll under their headings. */
.in-dialog :global(table thead th) { background: var(--paper); }

/* Only what holds a name may break: the rug's cell, a party's heading, and a card's label. */
.named :global(table :is(th, td)) { white-space: nowrap; }
.lines :global(td.rug-name), .named :global(td::before) { white-space: pre-wrap; }
.of-party, .of-party :global(*) { min-width: 0; max-width: 100%; height: auto; white-space: pre-wrap; overflow-wrap: break-word; text-overflow: clip; text-align: end; }
button.of-party { max-width: min(6.5rem, 12.5vw); }

/* Joined emoji can't break, so a name that's wider than its place is cut off, and moves no figure. */
.clipped { display: grid; grid-template-columns: minmax(0, auto); overflow-x: clip; }
.named :global(td), .named :global(td::before) { min-width: 0; overflow-x: clip; }

/* On a tablet, or a phone on its side, all nine columns have to fit, so the arrows go under the headings. */

@media (48rem < width <= 64rem) {
  .lines :global(table :is(th, td)) { padding-inline: 0.25rem; font-size: 0.875rem; }
  .lines :global(th) { vertical-align: bottom; }
  .lines :global(th button) { flex-direction: column; align-items: end; gap: 0; height: auto; padding-block: 0.2rem; }
  .lines button.rug-name { align-items: start; }
  .named :global(td.rug-name) { min-width: 6rem; }
}

/* Below that, each line is a card, in which a cell's ::before is its label. */

@media (width <= 48rem) {
  /* A card's title is the deal's number. */
  .lines :global(td.deal-number::before) { content: attr(data-label) "\a0" / ""; }

  /* The dialog is narrower than the ledger, so there a figure's label gets all the width that's spare. */
  .in-dialog :global(td:is(.rug-name, .figure)) { display: flex; justify-content: space-between; align-items: baseline; gap: 0.5rem; padding-inline: 0; }
  .in-dialog :global(td:is(.rug-name, .figure)::before) { width: auto; margin: 0; }
  .in-dialog :global(td.rug-name) { text-align: end; }
  .in-dialog :global(td.rug-name::before) { flex: none; }
  .in-dialog :global(td.figure) { border-top: 1px dotted var(--rule); }
  .in-dialog :global(td.figure::before) { flex: 1; }
}
