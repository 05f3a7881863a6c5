figure { margin: 0; }
figcaption { margin-bottom: 0.3rem; color: var(--soft-ink); font-size: 0.9rem; }
figcaption b { color: var(--ink); }

.ladder { display: block; width: 100%; overflow: visible; }
text { fill: var(--soft-ink); font-size: 12.5px; text-anchor: middle; }
.heading { text-anchor: start; }
.possible { fill: rgb(214 170 80 / 22%); transition: x 0.6s, width 0.6s; }

.rung text { text-anchor: end; }
.rung path { stroke: var(--rule); stroke-dasharray: 1 3; }
.passed text { opacity: 0.6; text-decoration: line-through; }
.current text { fill: var(--ink); font-weight: 700; }

.guess { stroke: var(--soft-ink); stroke-dasharray: 4 3; transition: translate 0.6s; }
.worth { stroke: var(--ink); stroke-width: 2; }
.guess text, .worth text { stroke: none; fill: var(--ink); font-weight: 600; }

polyline { fill: none; stroke: #b5a17c; stroke-width: 1.5; }

.offer { --side: var(--opponent); animation: arrive 0.4s; }
.player { --side: var(--player); }
.offer rect { fill: var(--side); }
.price { fill: white; font-size: 13px; font-weight: 700; }
.draft rect { fill: var(--paper); stroke: var(--player); stroke-dasharray: 3 2; }
.draft .price { fill: var(--player); }

.offer-label { fill: var(--side); stroke: #f1e3c2; stroke-width: 5; stroke-linejoin: round; paint-order: stroke; font-style: italic; text-anchor: start; }
.on-left { text-anchor: end; }

@media (max-width: 28rem) { text, .price { font-size: 14px; } }

/* A high-contrast theme replaces the paper, but leaves an SVG's colors to us. A tag brings its own. */
@media (forced-colors: active) {
  .ladder { --ink: CanvasText; --soft-ink: CanvasText; }
  .passed text { opacity: 1; }
  .guess { stroke-width: 2; }
  .offer-label { fill: CanvasText; stroke: Canvas; }
}

@keyframes arrive { from { opacity: 0; } }
