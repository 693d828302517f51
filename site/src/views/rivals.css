header { display: flex; flex-wrap: wrap; align-items: baseline; gap: 0 0.75rem; margin-bottom: 0.4rem; }
header button { margin-inline-start: auto; }
#colleague { font-size: 0.85rem; font-style: italic; }
h2 { font-size: 1.1rem; }

ol {
  display: grid;
  grid-template-columns: repeat(auto-fill, minmax(8rem, 1fr));
  gap: 0.5rem;
  margin: 0;
  padding: 0;
  list-style: none;
}

li { display: grid; min-height: 6.5rem; margin: 0; }

.blank {
  place-items: center;
  border: 1.5px dashed var(--rule);
  border-radius: 8px;
  color: var(--muted-foreground);
  font: 1.5rem var(--font-heading);
}

.rival {
  display: grid;
  grid-template-columns: minmax(0, 1fr);
  align-content: start;
  gap: 0.15rem;
  padding: 0.25rem 0.4rem 0.4rem;
  border: 1px solid var(--rule);
  border-radius: 8px;
  background: var(--sheet);
  text-align: center;
  --sketch-height: 4.6rem;
  animation: arrive 0.4s ease-out;
}

.rival:hover { border-color: var(--primary); }
.rival[aria-pressed="true"] { border-color: var(--primary); box-shadow: 0 0 0 1.5px var(--primary); }
.numeral { justify-self: start; font-weight: 700; line-height: 1; }
.caption { color: var(--muted-foreground); font-size: 0.75rem; line-height: 1.2; }

.struck { background: none; }
.struck :global(svg) { opacity: 0.4; filter: grayscale(0.8); }
.struck .numeral { color: var(--refuted); text-decoration: line-through; }
.struck .caption { color: var(--refuted); }

@keyframes arrive { from { opacity: 0; scale: 0.8; } }
@media (prefers-reduced-motion: reduce) { .rival { animation: none; } }

@media (max-width: 640px) {
  ol { grid-template-columns: repeat(3, 1fr); }
  li { min-height: 4rem; }
  header button { margin-inline: -0.6rem 0; flex-basis: 100%; justify-content: start; }
  .rival { --sketch-height: 4rem; }
}
