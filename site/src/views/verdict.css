.verdict {
  --tone: var(--gain);
  display: flex;
  flex-wrap: wrap;
  align-items: center;
  gap: 0.5rem 1rem;
  min-height: 5.75rem;
  padding: 0.7rem 1rem;
  border-radius: var(--radius);
  background: color-mix(in srgb, var(--tone) 10%, transparent);
  overflow-wrap: anywhere;
}

.verdict.unstable { --tone: var(--loss); }
.verdict p { display: grid; flex: 1 1 14rem; gap: 0.1rem; margin: 0; }
.verdict p > :first-child { justify-self: start; font-size: 1.0625rem; font-weight: 600; color: var(--tone); }
