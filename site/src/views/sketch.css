.sketch {
  display: block;
  width: 100%;
  height: 3.5rem;
  border-radius: 4px;
  background: color-mix(in srgb, var(--ink) 10%, transparent);
  cursor: crosshair;
  user-select: none;

  /* A finger draws sideways, and still scrolls the page if it starts up or down. */
  touch-action: pan-y;
}

polygon { fill: var(--ink); }

/* With many divisions, shorter sketches let more of the cards fit beside the results. */
@media (min-width: 68rem) {
  :global(ul:has(> :nth-child(7))) .sketch { height: 2.25rem; }
}
