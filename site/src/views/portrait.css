.portrait { display: block; width: 100%; border: 2px solid var(--brass); border-radius: 50%; }
.tobias { --skin: #f4c9a6; --coat: #e8e0c8; --hair: #8f4a20; background: #3f7f86; }
.soraya { --skin: #d49a6c; --coat: #1f5c58; --hair: #25161a; background: #d9a648; }
.ilyas { --skin: #b97f58; --coat: #4a2c22; --hair: #f4f0e6; background: #7d3540; }

.skin { fill: var(--skin); }
.coat { fill: var(--coat); }
.eyes { fill: #25161a; transform-origin: 0 51px; animation: blink 5s infinite; }
.nose, .brows, .mouth { fill: none; stroke-linecap: round; stroke-linejoin: round; transition: d 0.3s; }
.nose { stroke: rgb(90 40 20 / 45%); stroke-width: 1.4; }
.brows { stroke: var(--hair); stroke-width: 2.4; }
.mouth { stroke: #8a2c2c; stroke-width: 2.2; }

@keyframes blink { 0%, 96%, 100% { scale: 1 1; } 98% { scale: 1 0.1; } }
