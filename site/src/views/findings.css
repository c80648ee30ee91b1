.findings {
  display: grid;
  grid-template-columns: repeat(auto-fit, minmax(14rem, 1fr));
  gap: 0.6rem 1rem;
  padding: 0.9rem clamp(0.875rem, 2vw, 1.5rem);
  border-radius: 0.875rem;
  background: #17352e;
}

a { color: #fbf7ee; text-decoration: none; }
a:hover b { text-decoration: underline; }
a:focus-visible { outline-color: #fbf7ee; }

/* The figures don't wrap, so the chart below them can't jump while it's being dragged. */
b { display: block; overflow: hidden; text-overflow: ellipsis; white-space: nowrap; }

/* Who earned most doesn't depend on the commitment or the blend, so all their names can show. */
a:first-child b { overflow-wrap: anywhere; white-space: normal; }

small { display: block; color: #b9d3ca; }
b { font: 600 1.5rem/1.3 var(--font-heading); }
b.gain { color: #8fe3c7; }
b.loss { color: #ffb199; }

@media print {
  .findings { print-color-adjust: exact; }
}
