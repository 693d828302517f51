.gallery {
  position: relative;
  display: grid;
  align-content: center;
  min-height: min(44rem, 100dvh - 6rem, 100vw);
  padding: 2.5rem 1rem 1.25rem;
  border-radius: 14px;
  background: radial-gradient(ellipse 60% 70% at 50% 45%, #4a4038, #1a1613 90%);
  color: #f3ebdc;
}

.gallery button { position: absolute; top: 0.6rem; right: 0.6rem; color: inherit; }
.gallery button:hover { background: #ffffff22; }

.shelf { display: flex; justify-content: center; cursor: ew-resize; touch-action: pan-y; user-select: none; }
figure { flex-basis: 0; min-width: 0; margin: 0; }
figure svg { display: block; width: 100%; }
figcaption { display: grid; padding-inline: 0.25rem; color: inherit; text-align: center; }
figcaption b { font: 1.05rem var(--font-heading); }
.members { color: #c9bba4; font-size: 0.8rem; }

.plinth { fill: #0e0b09; }
.platter { fill: #3a2c24; stroke: #a98743; }
.stud { fill: #d9b45c; }
.cast { fill: #000; opacity: 0.35; }

.paint, .mend { fill: none; stroke-linecap: round; stroke-linejoin: round; }
.paint { stroke: #33170b; stroke-width: 3.2; }
.mend { stroke: #ffdc7d; stroke-width: 2.2; stroke-opacity: 0.9; }
.shade { fill: #1a0a04; fill-opacity: 0.032; }
