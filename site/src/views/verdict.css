.verdict {
  --tone: var(--gain);
  display: grid;
  gap: 0.1rem;
  padding: 0.7rem 1rem;
  border-radius: var(--radius);
  background: color-mix(in srgb, var(--tone) 10%, transparent);
  overflow-wrap: anywhere;
}

.verdict.unstable { --tone: var(--loss); }
.verdict > :first-child { justify-self: start; font-size: 1.0625rem; font-weight: 600; color: var(--tone); }
