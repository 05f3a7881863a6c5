.friend { display: flex; flex-wrap: wrap; justify-content: center; align-items: center; gap: 0.5rem 1rem; margin: 1.25rem 0 0; color: var(--faint); text-align: center; }

.opener {
  height: 3rem;
  padding-inline: 1.5rem;
  border-radius: 12px;
  color: var(--ink);
  background: var(--brass);
  font: 700 1.25rem var(--font-heading);
  transition: translate 0.15s, box-shadow 0.15s;
}

.opener:hover, .opener:focus-visible { translate: 0 -4px; box-shadow: 0 0 0 3px var(--cream); }

.names { width: 24rem; }
h2 { font-size: 1.6rem; }
input { height: 2.6rem; color: var(--player); font: 700 1.2rem var(--font-heading); }
#second-name { color: var(--opponent); }
.problem { min-height: 1.4em; margin: 0; color: var(--loss); font-size: 0.9rem; }
