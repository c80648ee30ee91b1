.promise {
  display: grid;
  grid-template-columns: minmax(0, 1fr) 17.5rem;
  gap: 1.75rem;
  align-items: start;
}

.grip { position: absolute; inset: -0.75rem 0; cursor: ns-resize; touch-action: none; }

.grip span {
  position: absolute;
  top: 50%;
  left: 0.5rem;
  translate: 0 -50%;
  display: flex;
  align-items: center;
  gap: 0.25rem;
  padding: 0.2rem 0.7rem 0.2rem 0.45rem;
  border-radius: 1rem;
  background: var(--foreground);
  color: var(--card);
  font-size: 0.8125rem;
  font-weight: 600;
}

.order { display: flex; justify-content: end; }

.readout { margin: 0.25rem 0 0; text-align: center; font-size: 0.8125rem; color: var(--muted-foreground); }

@container (max-width: 44rem) {
  .promise { grid-template-columns: minmax(0, 1fr); gap: 1rem; }
}
