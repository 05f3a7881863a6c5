.silences { display: grid; grid-template-columns: repeat(8, minmax(0, 1fr)); margin: 0; padding: 0; list-style: none; }
li { display: grid; margin: 0; text-align: center; }
li :global(.rug) { padding-inline: 4%; filter: none; }
small { color: var(--soft-ink); }

path { stroke: var(--soft-ink); stroke-width: 0.7; }
text { fill: var(--soft-ink); font-size: 12px; text-anchor: middle; }
.player, .player text { fill: var(--player); font-weight: 700; }
.opponent, .opponent text { fill: var(--opponent); font-weight: 700; }

@media (max-width: 42rem) {
  .silences { grid-template-columns: repeat(4, minmax(0, 1fr)); }
  text { font-size: 15px; }
}

/* A high-contrast theme replaces the paper, so only the bars keep their sides' colors. */
@media (forced-colors: active) {
  .silences { --soft-ink: CanvasText; }
  .player text, .opponent text { fill: CanvasText; }
}
