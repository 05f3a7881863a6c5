.settlement { display: grid; gap: 0.4rem; padding-top: 0.5rem; align-content: space-between; scroll-margin: 1rem; animation: arrive 0.6s; }
h3 { margin: 0; outline: none; font-size: 1.2rem; }
p { margin: 0; }
.secrets { color: var(--soft-ink); font-size: 0.85rem; }

.split { display: flex; justify-content: space-evenly; align-items: end; color: var(--soft-ink); font-size: 0.85rem; column-gap: 0.4rem; overflow-wrap: normal; }
.split span { display: grid; color: var(--ink); text-align: center; }
.split span:not(:last-child) { overflow-wrap: anywhere; }
.split :global(b) { font: 700 1.7rem/1 var(--font-heading); }

.lesson { color: var(--soft-ink); font-size: 0.85rem; font-style: italic; text-align: center; }

@keyframes arrive { from { opacity: 0; } }
