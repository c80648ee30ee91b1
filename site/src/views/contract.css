.contract {
  display: grid;
  grid-template-columns: repeat(5, minmax(0, 1fr)) auto;
  gap: 1rem;
  padding-top: 1rem;
  border-top: 1px solid var(--border);
}

.contract :global(input:invalid) { border-color: var(--loss); outline-color: var(--loss); }

.receipt { padding: 1.1rem; border-radius: var(--radius); background: var(--paper); }
.receipt dl { display: grid; grid-template-columns: 1fr; gap: 0.5rem; margin: 0; }
.receipt dl > div { display: flex; flex-wrap: wrap; justify-content: space-between; }
.receipt p { margin: 0.75rem 0 0; font-size: 0.8125rem; }

dt { color: inherit; font: inherit; }
dd { margin: 0; font-variant-numeric: tabular-nums; }

.total { flex-direction: column; margin-block: 0.4rem; padding-block: 0.8rem; border-block: 1px dashed var(--input); }
.total dd { font: 600 2.25rem/1.15 var(--font-heading); overflow-wrap: anywhere; }

.with-tax { margin-bottom: 0.4rem; padding-bottom: 0.8rem; border-bottom: 1px dashed var(--input); font-weight: 600; }

.discount { font-weight: 600; }
.discount:not(.loss) { color: var(--gain); }

.swatch.used, .swatch.on-demand { background: linear-gradient(#e3a72f 33%, #2a9d8f 0 66%, #3d6fb6 0); }
.swatch.on-demand { opacity: 0.45; }
.swatch.unused { background: var(--hatching); outline: 1px solid var(--loss); outline-offset: -1px; }

@container (max-width: 55rem) {
  .contract { grid-template-columns: repeat(auto-fit, minmax(7.5rem, 1fr)); }
}
