@import "stet/look";

@palette { color: #a8481f; gray: warm }

:root {
  --font-heading: "Iowan Old Style", "Palatino Linotype", Palatino, Georgia, serif;
  --paper: light-dark(#f3ebdc, #1c1814);
  --sheet: light-dark(#fffbf2, #29231d);
  --rule: light-dark(#d6c7aa, #4d4236);
  --supported: light-dark(#1c6b45, #7fdba6);
  --refuted: light-dark(#b3261e, #ff9d92);
}

html, body { background: var(--paper); }
h1, h2, h3 { font-family: var(--font-heading); }
h1, h2, h3, p { margin: 0; }

/* The page is only as wide as leaves room for a row of reconstructions under the tray. */
.page {
  max-width: clamp(68rem, (100dvh - 19rem) * 1.85 + 27rem, 100rem);
  margin: 0 auto;
  padding: 0.6rem 1.25rem 1.5rem;
}

.masthead { display: flex; align-items: center; gap: 0.25rem 1rem; margin-bottom: 0.6rem; }
.masthead h1 { font-size: 1.75rem; white-space: nowrap; }

.masthead [role="tablist"] {
  flex: 1;
  min-width: 0;
  justify-content: safe end;
  overflow-x: auto;
  border: 0;
  box-shadow: none;
}

.masthead [role="tab"] {
  display: grid;
  flex: none;
  justify-items: center;
  gap: 0;
  height: auto;
  padding-block: 0.2rem;
  line-height: 1.2;
}

.masthead .stars, .masthead .star-total { font-size: 0.8rem; }
[role="tabpanel"] { margin: 0; padding: 0; }

.workroom { display: grid; grid-template-columns: minmax(0, 1fr) 23rem; gap: 1.25rem; align-items: start; }

.bench { display: grid; grid-template-columns: minmax(0, 1fr); gap: 0.6rem; }
.bench > header { display: flex; align-items: center; justify-content: space-between; gap: 0.5rem 1rem; }
.story { font: italic 1.05rem/1.25 var(--font-heading); }
.tools { --gap: 0.25rem; flex: none; }
.tools button:not(.ghost) { border: 1px solid var(--rule); background: var(--sheet); }
.guidance { min-height: 1.5em; font-weight: 600; text-align: center; }

.desk { display: grid; grid-template-columns: minmax(0, 1fr); gap: 0.75rem; align-items: start; }

.sheet {
  display: grid;
  gap: 0.55rem;
  padding: 0.8rem 0.95rem;
  border: 1px solid var(--rule);
  border-radius: 10px;
  background: var(--sheet);
}

.sheet h2 { font-size: 1.1rem; }

@media (max-width: 1000px) {
  .workroom { grid-template-columns: minmax(0, 1fr); }
  .desk { grid-template-columns: repeat(auto-fit, minmax(min(20rem, 100%), 1fr)); }
  .desk > :first-child { grid-row: span 2; }
  .masthead .article { display: none; }
}

@media (max-width: 780px) {
  .masthead { flex-wrap: wrap; justify-content: space-between; }
  .masthead [role="tablist"] { flex-basis: 100%; order: 1; justify-content: space-between; gap: 0; }
}

/* session.stet switches to the tall felt at this width. */
@media (max-width: 640px) {
  .page { padding-inline: 0.75rem; }
  .masthead h1 { font-size: 1.5rem; }
  .masthead [role="tab"] { padding-inline: 0; font-size: min(0.875rem, 3.4vw); }
  .masthead .stars, .masthead .star-total { font-size: min(0.8rem, 3.2vw); }
  .bench > header { flex-direction: column; align-items: stretch; }
  .tools { --gap: 0.15rem; justify-content: space-between; }
  .tools button { padding-inline: 0.5rem; }
  .guidance { min-height: 3em; }
}

/* On a phone the laboratory comes straight after the tray, so that both are in view. */
@media (max-width: 640px), (max-width: 1000px) and (max-height: 500px) {
  .workroom { gap: 0.6rem; }
  .bench, .desk { display: contents; }
  .desk > :first-child { grid-row: auto; }
  .bench > :last-child, .desk > :not(:first-child) { order: 1; }
}

/* A phone on its side has room for them side by side. */
@media (720px <= width <= 1000px) and (max-height: 500px) {
  .workroom:has(.bench) { grid-template-columns: minmax(0, 1fr) 20rem; }
  .bench > header, .bench > :last-child, .desk > :not(:first-child) { grid-column: 1 / -1; }
  .desk > :first-child { grid-area: 2 / 2 / span 2; }
}
