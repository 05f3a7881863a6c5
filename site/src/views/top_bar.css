.top-bar {
  --gain: #93dba2;
  --loss: #ff9f8c;
  display: flex;
  flex-wrap: wrap;
  align-items: center;
  justify-content: space-between;
  gap: 0.2rem 1rem;
  max-width: 80rem;
  margin: 0 auto;
  padding: 0.6rem 1.5rem;
}

.name { font: 700 1.35rem var(--font-heading); }
.name em { color: var(--brass); }
nav { display: flex; gap: 0.25rem; }
nav:only-child { margin-left: auto; }
nav button { color: var(--faint); }
nav button:hover { color: var(--cream); background: rgb(255 255 255 / 10%); }

.progress { display: flex; align-items: center; justify-content: space-between; gap: 1.1rem; white-space: nowrap; }
.progress.named { flex-wrap: wrap; justify-content: end; row-gap: 0; min-width: 0; white-space: pre-wrap; }
.named .score { min-width: 0; overflow-x: clip; }
.named .pips { margin-right: auto; }
.count { color: var(--faint); }
.pips { display: flex; gap: 0.5rem; }
.pips i { width: 0.55rem; height: 0.55rem; border: 1px solid #8a7660; rotate: 45deg; }
.pips .done { border-color: var(--brass); background: var(--brass); }
.pips .now { border-color: var(--cream); scale: 1.3; }

@media (max-width: 56rem) {
  .top-bar { padding-inline: 0.75rem; }
  .name { font-size: 1.1rem; }
  .progress { order: 1; width: 100%; gap: 0.5rem; font-size: 0.85rem; }
  .pips { gap: 0.3rem; }
  .pips i { width: 0.4rem; height: 0.4rem; }
}

/* The pips only repeat the count, so they make way for long scores. */
@media (max-width: 24rem) {
  .pips { display: none; }
  .named .count { margin-right: auto; }
}

/* On a phone, upright or on its side, a third button has to fit without adding a row. */
@media (width <= 33rem), (56rem < width <= 68rem) {
  .crowded nav { gap: 0; }
  .crowded nav button { padding-inline: 0.45rem; }
  .crowded nav :global(svg) { display: none; }
}

@media (22rem < width <= 33rem), (56rem < width <= 68rem) {
  .crowded .name { margin-block: -0.4rem -0.2rem; font-size: 0.95rem; line-height: 1; }
  .crowded .name em { display: block; }
}
