/* The second named keeps their color in their own turn. */
.turned { --player: var(--rust); --opponent: var(--teal); }
.turned :global(#offer) { background: var(--player); }

.cover {
  display: grid;
  grid-template: "floor sheet" minmax(min(100dvh - 6rem, 44rem), auto) / minmax(0, 46rem) 29rem;
  place-content: start center;
  align-items: center;
  gap: 1.25rem 2rem;
  min-height: calc(100dvh - 6.5rem);
  padding: 0.25rem 1.5rem 1rem;
}

.floor { grid-area: floor; display: grid; grid-template-columns: minmax(0, 1fr) auto; align-items: center; gap: 1rem; }
.sheet { grid-area: sheet; display: grid; gap: 0.6rem; padding: clamp(1rem, 3vw, 1.75rem); }

header, li { --side: var(--opponent); }
.first { --side: var(--player); }

header { display: grid; gap: 1rem; padding-bottom: 1.25rem; border-bottom: 3px double var(--rule); }
h1 { margin: 0; outline: none; color: var(--side); font-size: clamp(1.7rem, 6vw, 2.6rem); line-height: 1.1; text-align: center; }
button { height: auto; min-height: 3.4rem; background: var(--side); font-size: 1.1rem; white-space: inherit; }
button:hover { filter: brightness(1.15); }

h2 { margin: 0.3rem 0 0; font-size: 1.15rem; }
p { margin: 0; color: var(--soft-ink); font-style: italic; }
ol { margin: 0; padding: 0; list-style: none; }
li { margin: 0; padding: 0.35rem 0; border-bottom: 1px dotted var(--rule); }
li:last-child { border: 0; }
bdi { color: var(--side); font-weight: 700; }
b { padding: 0.1rem 0.55rem; border-radius: 1rem; color: white; background: var(--side); white-space: nowrap; }
em { color: var(--soft-ink); }

/* The sheet comes first, so that its button needs no scrolling. */
@media (max-width: 60rem) {
  .cover { grid-template: "sheet" "floor" / minmax(0, 34rem); padding-inline: 0.75rem; }
  .floor { gap: 0.4rem; }
}
