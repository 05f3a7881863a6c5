.welcome {
  display: grid;
  grid-template-columns: minmax(0, 5fr) minmax(0, 6fr);
  align-items: center;
  gap: 2rem 3rem;
  align-content: center;
  max-width: 72rem;
  min-height: calc(100dvh - 6rem);
  margin: 0 auto;
  padding: 1vh 1.5rem 2rem;
}

.pitch { display: grid; gap: 1rem; }
h1 { margin: 0; color: var(--cream); font-size: clamp(3rem, 7vw, 5.2rem); line-height: 0.95; }
h1 em { display: block; color: var(--brass); }
p { margin: 0; color: var(--faint); font-size: 1.02rem; }
.lead { color: var(--cream); font: 1.5rem/1.25 var(--font-heading); }

.teaser :global(.rug) { rotate: -3deg; }
.fan { position: relative; display: grid; grid-template-columns: 7rem 7rem 8rem; align-items: end; justify-content: center; gap: 0.5rem; margin-top: -3.2rem; }
.fan div { rotate: -8deg; }
.fan button { display: block; padding: 0; rotate: 6deg; transition: translate 0.15s; }
.fan button:hover { translate: 0 -5px; }
.fan p { padding: 0 0 1rem 0.6rem; font: italic 1.1rem var(--font-heading); }

section { grid-column: 1 / -1; }
h2 { margin: 0 0 0.75rem; color: var(--cream); font-size: 1.4rem; }
.invited { margin-bottom: 0.75rem; color: var(--brass); }
.invited a { color: var(--cream); text-decoration: underline; }
.rivals { display: grid; grid-template-columns: repeat(auto-fit, minmax(17rem, 1fr)); gap: 1rem; }

.rival {
  display: grid;
  grid-template-columns: 5.5rem 1fr;
  align-items: center;
  gap: 1rem;
  padding: 1rem;
  border-radius: 12px;
  color: var(--soft-ink);
  background: var(--paper);
  text-align: start;
  white-space: normal;
  transition: translate 0.15s, box-shadow 0.15s;
}

.rival:hover, .rival:focus-visible { translate: 0 -4px; box-shadow: 0 0 0 3px var(--brass); }
.rival strong { display: block; color: var(--ink); font: 700 1.4rem var(--font-heading); }
.rival small { color: var(--opponent); font: 700 0.72rem var(--font-sans); letter-spacing: 0.06em; text-transform: uppercase; }

@media (max-width: 52rem) {
  .welcome { grid-template-columns: minmax(0, 1fr); padding-inline: 1rem; }
  .fan { margin-top: -2rem; grid-template-columns: 6.2rem 6.2rem minmax(0, 7.2rem); }
}
