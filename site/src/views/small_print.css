.small-print {
  display: grid;
  grid-template-columns: repeat(auto-fit, minmax(12rem, 1fr));
  gap: 0.75rem 2rem;
  padding-inline: clamp(0.875rem, 2vw, 1.5rem);
  font-size: 0.8125rem;
  color: var(--muted-foreground);
}

p { margin: 0; }
