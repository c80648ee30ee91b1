.bill { font-size: 1.0625rem; }

.sum { margin: 0; text-align: end; color: var(--muted-foreground); }
.sum strong { color: var(--foreground); }
