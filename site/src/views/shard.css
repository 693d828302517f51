.definitions { position: absolute; width: 0; height: 0; }

.pottery path { stroke-linecap: round; stroke-linejoin: round; }
.weathered-0 { --clay: #c98a5b; }
.weathered-1 { --clay: #d0976a; }
.weathered-2 { --clay: #c38256; }
.weathered-3 { --clay: #cd9162; }
.weathered-4 { --clay: #c68d64; }

/* A drawing that holds a shard can color it with --tint, and outline it with --contour. */
.clay { fill: var(--tint, var(--clay)); }
.paint { fill: none; stroke: #4a2414; stroke-width: 3.4; opacity: 0.68; }
.grit { fill: none; stroke: #f4e3c6; stroke-width: 1.6; opacity: 0.4; }
.wear { fill: none; stroke: #ecd2aa; stroke-width: 7; opacity: 0.55; }
.base { fill: none; stroke: #33190e; stroke-width: 22; }
.lip { fill: none; stroke: #f6ead0; stroke-width: 16; }
.contour { fill: none; stroke: var(--contour, #3a2114); stroke-width: var(--contour-width, 1.5); }
