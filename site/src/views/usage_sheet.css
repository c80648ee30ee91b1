.usage-sheet { width: min(68rem, 100vw - 1rem); max-width: none; }
.usage-sheet :global(th), .usage-sheet :global(th *) { overflow-wrap: anywhere; white-space: normal; }
