form { --sketch-height: 11rem; }
.obstacle, .finding { text-align: center; }
.finding { font: italic 1.1rem var(--font-heading); }
