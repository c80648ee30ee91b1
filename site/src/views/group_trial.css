#trial {
  --chart-height: 11rem;
  display: grid;
  grid-template-columns: minmax(0, 2fr) minmax(0, 3fr);
  gap: 1rem 1.5rem;
  align-items: start;
  padding-top: 0.75rem;
}

.choices { display: flex; flex-wrap: wrap; gap: 0.4rem; }

.choices button { height: auto; min-height: 1.75rem; padding-block: 0.2rem; border: 1px solid var(--foreground); border-radius: 1rem; }

.choices button[aria-pressed="false"] {
  border: 1px dashed var(--input);
  color: var(--muted-foreground);
  background: none;
  box-shadow: none;
}

.choices button[aria-pressed="false"] :global(.swatch) { opacity: 0.3; }

@container (max-width: 44rem) {
  #trial { grid-template-columns: minmax(0, 1fr); }
}
