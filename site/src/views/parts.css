.part-list { display: grid; grid-template-columns: 1fr; gap: 0; margin: 0; font-size: 0.9rem; }
.part-list div { display: flex; justify-content: space-between; border-bottom: 1px dotted var(--rule); }
dt, dd { margin: 0; color: var(--ink); font-weight: 400; }

.part-table { min-width: 0; }
.part-table :global(table) { width: 100%; font-size: 0.9rem; }
.part-table :global(table :is(tr, th, td)) { --row-background: transparent; height: auto; background: none; }
.part-table :global(table :is(th, td)) { padding: 0 0 0 0.75rem; border: 0; border-bottom: 1px dotted var(--rule); white-space: pre-wrap; }
.part-table :global(table :is(th, td):first-child) { padding: 0; overflow-wrap: normal; }
.part-table :global(table td) { overflow-wrap: normal; }

/* The second and third headings are the two friends' names. */
.part-table :global(table th:nth-child(2)) { color: var(--player); font-weight: 700; }
.part-table :global(table th:nth-child(3)) { color: var(--opponent); font-weight: 700; }

@media (max-width: 24rem) { .part-table :global(table :is(th, td)) { font-size: 0.78rem; line-height: 1.25; } }
