path { fill: none; stroke-width: 4.5; stroke-linecap: round; stroke-linejoin: round; pointer-events: none; }
[data-mark="fits"] { stroke: #fff7d6; filter: drop-shadow(0 0 4px #ffd75e); }
[data-mark="strengthened"] { stroke: #2fd68b; }
[data-mark="ruled_out"] { stroke: #f0281e; stroke-width: 6; stroke-dasharray: 7 9; }

.tag { pointer-events: none; }
rect { fill: #173b57; stroke: #cfe8fa; }
text { fill: #fff; font: 600 12px var(--font-sans); text-anchor: middle; }
