.ledger {
  display: grid;
  grid-template-columns: minmax(0, 1fr);
  gap: 1.25rem;
  width: min(64rem, 100% - 1.5rem);
  margin: 0.25rem auto 2rem;
  padding: clamp(1rem, 3vw, 2rem);
}

header { display: flex; flex-wrap: wrap; align-items: center; gap: 1rem; padding-bottom: 1.25rem; border-bottom: 3px double var(--rule); }
header :global(.portrait) { width: 5rem; }
hgroup { flex: 1 1 13rem; }
h1 { margin: 0; outline: none; font-size: clamp(1.6rem, 4vw, 2.3rem); }
h2 { margin: 0; font-size: 1.4rem; }
p { margin: 0; color: var(--soft-ink); }
.verdict { color: var(--ink); }

section { display: grid; grid-template-columns: minmax(0, 1fr); gap: 0.5rem; }
.question { display: flex; flex-wrap: wrap; align-items: center; gap: 0.75rem 1.5rem; }
.question hgroup { flex-basis: 20rem; }
.player, .opponent { display: grid; padding-left: 0.6rem; border-left: 0.6rem solid var(--player); font-size: 0.85rem; }
.opponent { border-color: var(--opponent); }
.question :global(b) { justify-self: start; font: 700 1.6rem/1.1 var(--font-heading); }

/* A name of joined emoji can be wider than the page. */
hgroup, .player, .opponent { min-width: 0; overflow-x: clip; }

.note { font-size: 0.85rem; text-align: center; }

/* In a high-contrast theme, each key keeps the color of its bars, and its words take the theme's. */
@media (forced-colors: active) {
  .player, .opponent { forced-color-adjust: none; }
  .question :global(p > *) { forced-color-adjust: auto; }
}

@media (forced-colors: active) and (prefers-color-scheme: dark) {
  section { --player: #4fc3c5; --opponent: #ff9466; }
}
