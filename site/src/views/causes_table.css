.parts { min-width: 0; }
.parts :global(table) { width: 100%; font-size: 0.9rem; }
.parts :global(table :is(tr, th, td)) { --row-background: transparent; height: auto; background: none; }
.parts :global(table :is(th, td)) { padding: 0 0 0 0.75rem; border: 0; border-bottom: 1px dotted var(--rule); white-space: pre-wrap; }
.parts :global(table :is(th, td):first-child) { padding: 0; overflow-wrap: normal; }
.parts :global(table td) { overflow-wrap: normal; }
.parts :global(table th:nth-child(2)) { color: var(--player); font-weight: 700; }
.parts :global(table th:nth-child(3)) { color: var(--opponent); font-weight: 700; }

@media (max-width: 24rem) { .parts :global(table :is(th, td)) { font-size: 0.78rem; line-height: 1.25; } }
