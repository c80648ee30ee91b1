.adjuster { display: grid; grid-template-columns: 1fr auto; gap: 0.2rem 1rem; align-items: center; }
.adjuster label { font-weight: 600; }
.adjuster b { font-size: 1.125rem; line-height: 1; font-variant-numeric: tabular-nums; }
.adjuster p { grid-column: 1 / -1; margin: 0; }
