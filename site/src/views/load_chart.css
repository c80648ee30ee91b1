.load-chart {
  padding: 0.75rem 0 1.5rem 3rem;
  font-size: 0.75rem;
  color: var(--muted-foreground);
  user-select: none;
}

.plot {
  position: relative;
  height: var(--chart-height, 17rem);
}

.plot > * { position: absolute; }

svg { inset: 0; width: 100%; height: 100%; }

polygon { fill: var(--ink); shape-rendering: crispEdges; }

/* The hatching lies behind the usage, so it only shows where the commitment goes unused. */
.promised { inset: auto 1px 1px; background: var(--hatching); }

/* This veil pales whatever is bought on demand. */
.above { inset: 0; background: var(--card); opacity: 0.5; }

.gridline { inset-inline: 0; border-top: 1px solid color-mix(in srgb, var(--foreground) 9%, transparent); }
.gridline span { position: absolute; right: calc(100% + 0.4rem); translate: 0 -50%; }

.tick { top: 100%; padding: 0.25rem 0 0 0.2rem; border-left: 1px solid var(--border); white-space: nowrap; }

.level { inset-inline: 0; margin-bottom: -1px; border-top: 2px solid var(--foreground); }

@media (max-width: 40rem) {
  .load-chart { padding-left: 2rem; font-size: 0.6875rem; }
}
