.rug { display: block; width: 100%; filter: drop-shadow(0 8px 10px rgb(0 0 0 / 50%)); }
.appears { animation: appear 1s ease-out; }
@keyframes appear { from { opacity: 0; } }

.beads { stroke-width: 4; stroke-dasharray: 4 4; }
.weft { stroke: rgb(0 0 0 / 16%); stroke-width: 280; }

.dye-ruined, .dye-poor, .dye-plain, .dye-fine, .dye-superb { transition: filter 1s; }
.dye-ruined { filter: saturate(0.6) contrast(0.8) brightness(0.95); }
.dye-poor { filter: saturate(0.4) contrast(0.65) brightness(1.3); }
.dye-plain { filter: saturate(0.85) contrast(0.95) brightness(1); }
.dye-fine { filter: saturate(1.15) contrast(1.05) brightness(1.05); }
.dye-superb { filter: saturate(1.4) contrast(1.1) brightness(1.1); }
.stains { fill: rgb(140 20 50 / 62%); filter: blur(9px); }

.fringe { fill: #dccba4; }
.fringe path { fill: none; stroke: #dccba4; stroke-width: 1.8; stroke-linecap: round; }
.fringe-ruined path { stroke: #9d8f72; }
.fringe-superb { fill: #ffdc73; }
.fringe-superb path { stroke: #f0b93a; }

.tufts { fill: none; stroke: rgb(205 190 160 / 75%); stroke-width: 1.5; stroke-linecap: round; }
.sheen { fill: rgb(255 250 230 / 17%); filter: blur(10px); }
.sheen-superb { fill: rgb(255 250 230 / 36%); }

.hole { fill: #17101a; stroke: #c9b78f; stroke-width: 2; stroke-dasharray: 2 2; }
.warp { stroke: #a8987a; stroke-width: 0.8; }
.worn { fill: rgb(214 198 165 / 68%); filter: blur(13px); }
.plush { stroke: #6b4a3a; stroke-width: 8; stroke-dasharray: 0 6; stroke-linecap: round; }
.plush-superb { stroke: #c79a4e; stroke-width: 11; stroke-dasharray: 0 8; }

.stamp rect { fill: #f3ecdc; stroke: #33261c; }
.stamp text { fill: #33261c; font: 700 13px var(--font-heading); text-anchor: middle; }
.stamp-ruined { transform: rotate(-9deg); }
.stamp-ruined text { fill: #b3261e; font-family: sans-serif; }
.stamp-poor text { font-family: monospace; }
.stamp-fine text { font-style: italic; font-size: 12px; }
.stamp-superb rect { fill: #f4c84e; }
