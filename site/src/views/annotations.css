path { fill: none; stroke-width: 4.5; stroke-linecap: round; stroke-linejoin: round; pointer-events: none; }
[data-mark="fits"] { stroke: #fff7d6; filter: drop-shadow(0 0 4px #ffd75e); }
[data-mark="strengthened"] { stroke: #2fd68b; }
[data-mark="ruled_out"] { stroke: #f0281e; stroke-width: 6; stroke-dasharray: 7 9; }

.string, .ticket { pointer-events: none; }
.string { stroke: #cfe8fa; stroke-width: 3; stroke-linecap: round; filter: drop-shadow(0 0 1px #0b1f30); }
rect { fill: #173b57; stroke: #cfe8fa; }
text { fill: #fff; font: 600 12px var(--font-sans); text-anchor: middle; }
.stub { fill: #cfe8fa; }
.owner { fill: #173b57; font-size: 13px; font-weight: 700; }
