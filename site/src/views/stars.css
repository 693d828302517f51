.stars { color: var(--muted-foreground); white-space: nowrap; }
.earned { color: light-dark(#b97d0a, #f0c050); }
