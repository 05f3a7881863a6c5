/* It's as wide as the ledger, so that the table is laid out as it is there. */
.deals {
  display: flex;
  flex-direction: column;
  gap: 0.5rem;
  width: min(64rem, 100% - 1.5rem);
  max-width: none;
  max-height: calc(100dvh - 1.5rem);
  margin: auto;
  padding: clamp(0.75rem, 3vh, 1.5rem) clamp(1rem, 3vw, 2rem);
}

header { display: flex; align-items: center; justify-content: space-between; gap: 1rem; margin: 0; padding-bottom: 0.75rem; border-bottom: 3px double var(--rule); }
h2 { margin: 0; outline: none; font-size: 1.6rem; }
.totals { margin: 0; overflow-x: clip; color: var(--soft-ink); }

@media (width <= 64rem) { .totals { font-size: 0.9rem; } }

/* At this width the table's lines are cards, which need less room, and a rule to scroll under. */
@media (width <= 48rem) {
  .deals { max-width: 30rem; }
  .totals { margin-top: -0.5rem; padding-top: 0.5rem; border-top: 3px double var(--rule); }
}
