.help { margin-top: 0.75rem; width: 36rem; }
h2 { outline: none; font-size: 1.6rem; }
ol { display: grid; gap: 0.5rem; margin: 0; padding-left: 1.3rem; }
p { margin-top: 0.75rem; color: var(--soft-ink); font-style: italic; }
.friends { padding-top: 0.75rem; border-top: 1px solid var(--rule); color: inherit; font-style: normal; }
