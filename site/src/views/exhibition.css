.verdict { gap: 0.8rem; padding: 1.5rem; --sketch-height: 9rem; }
.verdict > :global(.stars) { font-size: 2rem; line-height: 1; }
.verdict h2 { font-size: 1.8rem; line-height: 1.1; outline: none; }
.summary { font: italic 1.15rem var(--font-heading); }
ul { margin: 0; padding-inline-start: 1.2rem; }
