.sketch { display: block; width: 100%; height: var(--sketch-height, 8rem); --contour-width: 3; }
.marked { --tint: #2f9be0; }
circle { fill: #fff; stroke: #12324a; stroke-width: 4; }
