dl { display: grid; grid-template-columns: 3.4rem minmax(0, 1fr); gap: 0.45rem 0.25rem; margin: 0; align-items: baseline; }
dt { color: var(--muted-foreground); font-weight: 400; }
dd { display: flex; flex-wrap: wrap; align-items: baseline; gap: 0.3rem; margin: 0; }

button { border: 1px solid var(--rule); background: var(--paper); }
button:hover, button.joined { border-color: var(--foreground); }
.ending { padding-inline: 0.25rem; font-size: 0.85rem; font-style: italic; }

.ruled-out, .strengthened { display: flex; flex-basis: 100%; align-items: baseline; gap: 0.5rem; }
.candidate > :first-child { flex: none; }
.ruled-out .ending, .strengthened .ending { max-width: 7.5rem; }
small { font-size: 0.78rem; line-height: 1.25; }
.ruled-out small { color: var(--refuted); }
.ruled-out .ending { text-decoration: line-through; }
.ruled-out button { border-color: var(--refuted); border-style: dashed; color: var(--refuted); }
.strengthened small { color: var(--supported); }
