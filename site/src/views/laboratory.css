header { display: flex; align-items: center; gap: 0.5rem; }
.hours { font-size: 0.85rem; white-space: nowrap; }
.pips { display: flex; gap: 3px; margin-inline-start: auto; }
.pips i { width: 9px; height: 14px; border: 1.5px solid var(--primary); border-radius: 3px; background: var(--primary); transition: background 0.5s; }
.pips .spent { background: transparent; }
.prompt { font-size: 0.9rem; }

ul, ol { display: grid; margin: 0; padding: 0; list-style: none; }
ol:empty { position: absolute; }
li { margin: 0; }

.methods li {
  position: relative;
  display: grid;
  grid-template-columns: 1.6rem minmax(0, 1fr);
  padding-block: 0.5rem;
  border-top: 1px solid var(--rule);
}

.methods li:last-child { padding-bottom: 0; }
.symbol { padding-top: 0.2rem; color: var(--primary-text); }
h3 { font: 600 0.95rem/1.85rem var(--font-sans); }
small { display: block; font-size: 0.78rem; line-height: 1.3; }
.methods button, .price { position: absolute; top: 0.45rem; right: 0; }
.methods button:enabled { background: #1f4d70; color: #fff; }
.methods button:enabled:hover { background: #2a6694; }
.price { font-size: 0.85rem; line-height: 1.85rem; }

.outlook { display: flex; flex-wrap: wrap; gap: 0.25rem; margin-top: 0.3rem; font-size: 0.8rem; }
.forecast, .found { padding: 0.05rem 0.4rem; border-radius: 4px; background: light-dark(#e2eef7, #1d3548); }
.found { background: #173b57; color: #fff; }

.results { gap: 0.3rem; font-size: 0.92rem; }
.results li { display: flex; align-items: center; gap: 0.5rem; }

/* On a phone the tests are side by side, with their buttons above whatever is said of them. */
@media (max-width: 640px), (max-width: 1000px) and (max-height: 500px) {
  .methods { grid-template-columns: repeat(3, minmax(0, 1fr)); gap: 0.5rem; }
  .methods li { display: flex; flex-direction: column; gap: 0.25rem; padding-block: 0; border: 0; }
  .methods li > div { display: contents; }
  .symbol { display: none; }
  h3 { font-size: min(0.8rem, 3.6vw); line-height: 1.2; white-space: nowrap; }
  .methods button, .price { position: static; padding-inline: 0; }
  .outlook { order: 1; margin-top: 0; }
  .methods small { order: 2; font-size: 0.72rem; }
}
