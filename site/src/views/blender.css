.method { display: grid; grid-template-columns: 1fr auto; gap: 0.2rem 1rem; align-items: end; }
.method p { margin: 0; }
.method strong { margin-inline-end: 0.3rem; }
.method b { font-size: 1.125rem; font-variant-numeric: tabular-nums; }
.method input { grid-column: 1 / -1; width: 100%; margin: 0; }
