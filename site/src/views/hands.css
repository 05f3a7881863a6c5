.hand {
  display: grid;
  grid-template-columns: repeat(3, minmax(0, 7rem));
  justify-content: center;
  align-items: start;
  gap: 0.6rem;
  margin: 0;
  padding: 0;
  list-style: none;
}

li { display: grid; gap: 0.35rem; margin: 0; }

button { display: block; width: 100%; padding: 0; border-radius: 9px; transition: translate 0.15s; }
button:disabled { opacity: 1; cursor: default; }
button:enabled:hover { translate: 0 -4px; }
button:focus-visible { outline: 2px solid var(--cream); outline-offset: 5px; }
button[aria-pressed="true"]:enabled { translate: 0 -12px; box-shadow: 0 0 0 3px var(--brass), 0 0 24px var(--brass); }
button.shown { translate: 0 -12px; rotate: -3deg; }

.caption {
  display: flex;
  justify-content: center;
  align-items: center;
  gap: 0.3em;
  color: var(--faint);
  font-size: 0.78rem;
  white-space: nowrap;
}

.caption b { color: var(--cream); animation: changed 1.2s ease-out; }
.picked, .face-up { color: var(--brass); font-weight: 600; }
@keyframes changed { from { color: var(--brass); scale: 1.5; } }

.impression { display: grid; gap: 0.4rem; align-content: center; }
h2 { margin: 0; color: var(--cream); font-size: 1.2rem; }
p { margin: 0; }
.tip { color: var(--faint); font-size: 0.85rem; }
.better { color: #93dba2; }
.worse { color: #ff9f8c; }
