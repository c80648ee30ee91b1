.all-clear { display: flex; align-items: center; gap: 0.5rem; margin: 0; font-weight: 600; color: var(--gain); }
