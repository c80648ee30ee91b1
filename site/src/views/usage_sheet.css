.usage-sheet { width: min(68rem, 100vw - 1rem); max-width: none; }
