.face {
  display: grid;
  grid-template-rows: auto 1fr auto;
  justify-items: center;
  align-items: center;
  width: 100%;
  height: var(--card-height, 7.5rem);
  padding: 0.55rem 0.25rem;
  border-radius: 9px;
  box-shadow: 0 4px 10px rgb(0 0 0 / 45%);
  outline: 1px solid var(--edge);
  outline-offset: -5px;
  line-height: 1.1;
  text-align: center;
  white-space: normal;
}

.aspect {
  display: flex;
  align-items: center;
  gap: 0.25rem;
  font-size: 0.68rem;
  font-weight: 700;
  letter-spacing: 0.08em;
  text-transform: uppercase;
}

.front { --edge: currentColor; color: var(--soft-ink); background: var(--paper); }
.front { animation: turn-over 0.5s var(--turn-delay, 0s) ease-out backwards; }
.ruined { color: #fff0e4; background: #962a24; }
.poor { color: #962a24; background: #f6dac8; }
.fine { color: #1d5c38; background: #dfebc9; }
.superb { color: #f7f4d8; background: #23633f; }
.value { font: 700 2.3rem/1 var(--font-heading); }
.title { padding-bottom: 0.2rem; font: 600 0.88rem/1.05 var(--font-heading); }

.back {
  --edge: #b28a40;
  color: #f0cf85;
  background: repeating-conic-gradient(from 45deg, #27365e 0 25%, #1f2b4d 0 50%) center / 16px 16px;
}

.mark {
  display: grid;
  place-items: center;
  width: 3.9rem;
  height: 3.9rem;
  color: #1f2b4d;
  background: #d5a84e;
  clip-path: polygon(50% 0, 100% 50%, 50% 100%, 0 50%);
  font: 700 1.7rem var(--font-heading);
}

@keyframes turn-over { from { transform: perspective(500px) rotateY(90deg); } }
