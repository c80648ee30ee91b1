.blender { display: grid; grid-template-columns: 20rem minmax(0, 1fr); gap: 1rem 2.5rem; align-items: start; }
.blender .stack { --gap: 1.4rem; }

@container (max-width: 44rem) {
  .blender { grid-template-columns: minmax(0, 1fr); }
}

.bill { font-size: 1.0625rem; }

.sum { margin: 0; text-align: end; color: var(--muted-foreground); }
.sum strong { color: var(--foreground); }

.key { margin: -0.75rem 0 0; text-align: end; }
