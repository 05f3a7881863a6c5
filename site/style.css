@import "stet/look";

@palette { color: #17696b; gray: warm }

:root {
  --font-heading: "Iowan Old Style", "Palatino Linotype", Palatino, Georgia, "Liberation Serif", serif;
  --font-size: 0.9375rem;
  --radius: 8px;

  --night: #17101a;
  --cream: #f4e9d2;
  --faint: #c2b29c;
  --brass: #e6b44f;

  --paper: #f7efdc;
  --paper-shade: #ebdfc3;
  --rule: #d6c6a3;
  --ink: #2c2019;
  --soft-ink: #6a5946;

  /* One color stands for each party wherever it appears. */
  --teal: #17696b;
  --rust: #a8401c;
  --player: var(--teal);
  --opponent: var(--rust);
  --gain: #22693a;
  --loss: #ad2626;

  background: var(--night);
}

body {
  min-height: 100dvh;
  color: var(--cream);
  background: radial-gradient(90rem 50rem at 32% 42%, #3d2530, var(--night) 70%);
}

h1, h2, h3 { font-family: var(--font-heading); letter-spacing: 0; }

.paper {
  --secondary: var(--paper-shade);
  --background: var(--paper);
  --card: var(--paper);
  --border: var(--rule);

  padding: 1rem 1.25rem;
  border-radius: 12px;
  color: var(--ink);
  background: var(--paper);
  box-shadow: 0 10px 30px rgb(0 0 0 / 45%), inset 0 0 60px rgb(170 130 60 / 16%);
}

/* This goes on whatever may hold a friend's name, which keeps its spaces, and breaks wherever it must to fit. */
.named { white-space: pre-wrap; overflow-wrap: anywhere; }

/* The stall is laid out in rems, so on a large screen all of it grows. */
@media (min-width: 1600px) and (min-height: 860px) { :root { font-size: 118%; } }

@media (prefers-reduced-motion: reduce) {
  *, ::before, ::after { animation: none !important; transition: none !important; }
}
