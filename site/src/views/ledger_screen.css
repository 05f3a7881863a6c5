.ledger {
  display: grid;
  grid-template-columns: minmax(0, 1fr);
  gap: 1.25rem;
  width: min(64rem, 100% - 1.5rem);
  margin: 0.25rem auto 2rem;
  padding: clamp(1rem, 3vw, 2rem);
}

header { display: flex; flex-wrap: wrap; align-items: center; gap: 1rem; padding-bottom: 1.25rem; border-bottom: 3px double var(--rule); }
header :global(.portrait) { width: 5rem; }
hgroup { flex: 1 1 13rem; }
h1 { margin: 0; outline: none; font-size: clamp(1.6rem, 4vw, 2.3rem); }
h2 { margin: 0; font-size: 1.4rem; }
p { margin: 0; color: var(--soft-ink); }
.verdict { color: var(--ink); }

section { display: grid; gap: 0.5rem; }
.question { display: flex; flex-wrap: wrap; align-items: center; gap: 0.75rem 1.5rem; }
.question hgroup { flex-basis: 20rem; }
.yours, .theirs { display: grid; padding-left: 0.6rem; border-left: 0.6rem solid var(--you); font-size: 0.85rem; }
.theirs { border-color: var(--them); }
.question :global(b) { justify-self: start; font: 700 1.6rem/1.1 var(--font-heading); }
.ledger :global(table :is(tr, th, td)) { --row-background: transparent; background: none; }

/* Only the cells that hold a name may break. */
.named :global(table :is(th, td)) { white-space: nowrap; }
.named :global(table td:nth-child(2)), .named :global(table td::before) { white-space: pre-wrap; }
.named :global(table th:nth-child(n+5):nth-child(-n+8) *) { min-width: 0; max-width: 6.5rem; height: auto; white-space: pre-wrap; overflow-wrap: break-word; text-align: end; }
@media (min-width: 45rem) and (max-width: 64rem) {
  .named :global(table :is(th, td)) { padding-inline: 0.4rem; }
  .named :global(table td:nth-child(2)) { min-width: 7rem; }
}

.note { font-size: 0.85rem; text-align: center; }
