.speaker { display: grid; grid-template-columns: 6rem minmax(0, 1fr); gap: 0.9rem; align-items: start; }
.who { display: grid; text-align: center; }
h2 { margin: 0.2rem 0 0; color: var(--cream); font-size: 1.1rem; line-height: 1.2; }
small { color: var(--faint); font-size: 0.78rem; white-space: nowrap; }

blockquote {
  position: relative;
  justify-self: start;
  margin: 0.6rem 0 0;
  padding: 0.7rem 0.9rem;
  border: 0;
  border-radius: 14px;
  color: var(--ink);
  background: var(--paper);
  font: 1.05rem/1.25 var(--font-heading);
}

blockquote::before {
  content: "";
  position: absolute;
  top: 0.9rem;
  right: calc(100% - 1px);
  border: 9px solid transparent;
  border-right-color: var(--paper);
}

p { margin: 0; }
p + p { margin-top: 0.3rem; }
strong { color: var(--opponent); }

.dots { display: flex; gap: 5px; padding: 0.45rem 0.2rem; }
.dots i { width: 8px; height: 8px; border-radius: 50%; background: var(--soft-ink); animation: ponder 0.9s infinite; }
.dots i:nth-child(2) { animation-delay: 0.15s; }
.dots i:nth-child(3) { animation-delay: 0.3s; }
@keyframes ponder { 30% { translate: 0 -4px; opacity: 0.5; } }

.nameplate { align-self: center; justify-self: start; min-width: 9rem; margin: 0; padding: 0.6rem 1.25rem; border: 2px solid var(--brass); border-radius: 12px; background: var(--opponent); text-align: center; }
.player { background: var(--player); }
.nameplate h2 { margin: 0; font-size: clamp(1.2rem, 6vw, 1.6rem); }
.nameplate small { color: var(--cream); letter-spacing: 0.08em; text-transform: uppercase; }
