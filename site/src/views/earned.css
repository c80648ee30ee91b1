.contributions {
  display: grid;
  grid-template-columns: repeat(auto-fit, minmax(9.5rem, 1fr));
  gap: 0.6rem;
  margin: 0;
  padding: 0;
  list-style: none;
}

.contributions li { display: grid; grid-template: 1fr auto auto / minmax(0, 1fr); margin: 0; padding: 0.8rem; border-radius: var(--radius); background: var(--paper); }
.contributions :global(.name) { max-width: 100%; }
.contributions p { display: grid; margin: 0.25rem 0 0.6rem; overflow-wrap: anywhere; }
.contributions b { font: 600 1.75rem/1.1 var(--font-heading); }

small { color: var(--muted-foreground); }

.turns { position: relative; display: flex; gap: 3px; height: 5rem; margin-bottom: 1rem; }
.turns > div { position: relative; flex: 1; }
.turns i { position: absolute; inset: auto 0 0; min-height: 1px; border-radius: 3px 3px 0 0; background: var(--ink); }
.turns small { position: absolute; inset: 100% 0 auto; font-size: 0.6875rem; text-align: center; }

.mean { position: absolute; inset-inline: 0; border-top: 1.5px dashed var(--foreground); pointer-events: none; }

.figures {
  display: none;
  position: absolute;
  inset: calc(100% + 1.25rem) 0 auto;
  z-index: 3;
  padding: 0.3rem 0.5rem;
  border-radius: var(--radius);
  background: var(--foreground);
  color: var(--card);
  font-size: 0.75rem;
}

.turns:focus-visible .figures { display: grid; }

.gap { display: inline-flex; align-items: center; gap: 0.5rem; vertical-align: middle; }
.gap > :last-child { min-width: 7.25rem; }

.track {
  position: relative;
  width: 9rem;
  height: 1.25rem;
  background: linear-gradient(var(--input) 0 0) center / 1px 100% no-repeat;
}

.track i { position: absolute; inset-block: 0.25rem; background: currentColor; }
.loss .track i { left: 50%; border-radius: 0 3px 3px 0; }
.gain .track i { right: 50%; border-radius: 3px 0 0 3px; }

@container (max-width: 50rem) {
  .track { display: none; }
}
