/* An amount stays whole, and after its name even if that's written from right to left. */
.number { white-space: nowrap; unicode-bidi: isolate; }
.gain { color: var(--gain); }
.loss { color: var(--loss); }
