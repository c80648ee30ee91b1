.divisions { display: grid; gap: 0.6rem; align-content: start; }

ul {
  display: grid;
  grid-template-columns: repeat(auto-fill, minmax(10.5rem, 1fr));
  gap: 0.5rem;
  margin: 0;
  padding: 0;
  list-style: none;
}

.division {
  margin: 0;
  padding: 0.25rem 0.65rem 0.35rem;
  border: 1px solid var(--border);
  border-radius: 0.625rem;
  background: var(--card);
}

.division > div { display: flex; align-items: center; margin-inline: -0.35rem; }

.division input {
  width: 100%;
  min-width: 0;
  height: 1.75rem;
  min-height: 0;
  padding: 0 0.3rem;
  background: none;
  box-shadow: none;
  font-weight: 600;
  text-overflow: ellipsis;
}

.division input:not(:hover, :focus) { border-color: transparent; }

.division p {
  display: flex;
  flex-wrap: wrap;
  justify-content: space-between;
  margin: 0.25rem 0 0;
  font-size: 0.75rem;
  font-variant-numeric: tabular-nums;
}

/* On a wide screen the cards stay in view, so that any result can be watched while drawing. */
@media screen and (min-width: 68rem) {
  .divisions { position: sticky; top: 0.75rem; max-height: calc(100dvh - 1.5rem); padding: 3px; overflow-y: auto; }
}
