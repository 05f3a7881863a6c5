.haggle { display: flex; flex-direction: column; gap: 0.6rem; outline: none; }

/* The thumb lines up with the chart above, whose scale runs from 68 to 396 of its 420 units. */
input[type="range"] { width: calc(78.1% + 16px); margin: 0 0 0 calc(16.2% - 8px); }

.stepper { display: flex; justify-content: center; align-items: center; gap: 0.4rem; }
.stepper label { margin-right: 0.4rem; color: var(--soft-ink); }
#price { width: 6rem; height: 2.6rem; color: var(--player); font: 700 1.5rem var(--font-heading); text-align: center; }

.prompt { min-height: 1.4em; margin: auto 0; color: var(--soft-ink); font-size: 0.9rem; text-align: center; }
.problem { color: var(--loss); }

.choices { display: flex; flex-wrap: wrap; gap: 0.6rem; }
.choice { flex: 1 1 auto; flex-direction: column; gap: 0; height: 3.6rem; padding-inline: 0.5rem; }
.choice strong { font-size: 1rem; }
.choice small { color: inherit; font-weight: 400; }
#accept { border: 1.5px solid var(--opponent); }
#accept strong { color: var(--opponent); }
[aria-disabled="true"] { opacity: 0.5; cursor: not-allowed; }
.leave { align-self: center; color: var(--soft-ink); font-size: 0.85rem; }
