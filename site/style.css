@import "stet/look";

@palette { color: #a8481f; gray: warm }

.gallery { display: grid; grid-template-columns: repeat(6, 1fr); gap: 2rem; padding: 1rem; }
.sketch { width: 100%; height: 14rem; }
