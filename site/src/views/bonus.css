.bonus { width: clamp(3.6rem, 9vw, 5rem); margin: 0; text-align: center; }
svg { display: block; overflow: visible; }
.tray { fill: #4a3020; stroke: #8a6630; }
.coin { fill: #f3cb62; stroke: #8a5f1a; transition: opacity 0.8s, translate 0.8s; }
.coin path { fill: #c8932f; }
.spent { opacity: 0; translate: 14px -30px; }
figcaption { color: var(--faint); font-size: 0.78rem; line-height: 1.2; }
b { display: block; color: var(--brass); font: 700 1.7rem var(--font-heading); }
