@import "stet/look";

@palette { color: #a8481f; gray: warm }

:root {
  --font-heading: "Iowan Old Style", "Palatino Linotype", Palatino, Georgia, serif;
  --paper: light-dark(#f3ebdc, #1c1814);
  --sheet: light-dark(#fffbf2, #29231d);
  --rule: light-dark(#dccfb6, #453b30);
  --supported: light-dark(#1c6b45, #7fdba6);
  --refuted: light-dark(#b3261e, #ff9d92);
}

html, body { background: var(--paper); }
h1, h2, h3 { font-family: var(--font-heading); }
h1, h2, h3, p { margin: 0; }

.page { max-width: 90rem; margin: 0 auto; padding: 0.75rem 1.25rem 1.5rem; }

.masthead { display: flex; align-items: center; gap: 0.5rem 1.5rem; margin-bottom: 0.75rem; }
.masthead h1 { font-size: 1.75rem; white-space: nowrap; }

.workroom { display: grid; grid-template-columns: minmax(0, 1fr) 23rem; gap: 1.25rem; align-items: start; }

.bench { display: grid; grid-template-columns: minmax(0, 1fr); gap: 0.6rem; }
.bench > header { display: flex; align-items: center; justify-content: space-between; gap: 0.5rem 1rem; }
.story { font: italic 1.05rem/1.25 var(--font-heading); }
.tools { --gap: 0.25rem; flex: none; }
.guidance { min-height: 1.5em; text-align: center; }

.desk { display: grid; grid-template-columns: minmax(0, 1fr); gap: 0.75rem; }
.sheet { display: grid; gap: 0.55rem; padding: 0.8rem 0.95rem; border: 1px solid var(--rule); border-radius: 10px; background: var(--sheet); }
.sheet h2 { font-size: 1.1rem; }
.tools button:not(.ghost) { border: 1px solid var(--rule); background: var(--sheet); }

.masthead [role="tablist"] { flex: 1; min-width: 0; justify-content: safe end; overflow-x: auto; border: 0; box-shadow: none; }
.masthead [role="tab"] { display: grid; flex: none; gap: 0; height: auto; padding-block: 0.2rem; line-height: 1.2; justify-items: center; }
.masthead [role="tab"] .stars { font-size: 0.8rem; }
[role="tabpanel"] { padding: 0; margin: 0; }
