@import "stet/look";

@palette { color: #1f6f5c; gray: warm }

:root {
  --font-heading: "Iowan Old Style", Charter, Georgia, "Liberation Serif", serif;
  --background: var(--card);
  --paper: light-dark(#f6f2ea, #12110f);
  --gain: light-dark(#17705a, #63cfae);
  --loss: light-dark(#b23c22, #ff9478);
  --hatching: repeating-linear-gradient(
    135deg,
    color-mix(in srgb, var(--loss) 60%, transparent) 0 1.5px,
    color-mix(in srgb, var(--loss) 8%, transparent) 1.5px 6px
  );
}

html, body { background: var(--paper); }

/* Each division has one of these colors, by its id. */
.ink-0 { --ink: #3d6fb6; }
.ink-1 { --ink: #2a9d8f; }
.ink-2 { --ink: #e3a72f; }
.ink-3 { --ink: #8a63b8; }
.ink-4 { --ink: #6cb8e0; }
.ink-5 { --ink: #d96a9b; }
.ink-6 { --ink: #8fae3e; }
.ink-7 { --ink: #8c7462; }

.swatch {
  display: inline-block;
  flex: none;
  width: 0.75rem;
  height: 0.75rem;
  margin-inline-end: 0.45rem;
  border-radius: 3px;
  background: var(--ink);
  vertical-align: -0.05rem;
}

.gain { color: var(--gain); }
.loss { color: var(--loss); }

.page {
  display: grid;
  grid-template-columns: minmax(0, 1fr);
  align-items: start;
  gap: 1.25rem;
  max-width: 88rem;
  margin-inline: auto;
  padding: 1.5rem clamp(0.625rem, 2vw, 2rem) 3rem;
}

@media screen and (min-width: 68rem) {
  .page { grid-template-columns: 16.5rem minmax(0, 1fr); }
}

.page > :is(header, footer) { grid-column: 1 / -1; }
.page > main { display: grid; grid-template-columns: minmax(0, 1fr); gap: 1.25rem; }

.masthead { display: flex; flex-wrap: wrap; align-items: center; justify-content: space-between; gap: 0.5rem 1rem; }
.masthead .toolbar { --gap: 0.125rem; }
.masthead h1 { font-size: clamp(1.875rem, 4vw, 2.625rem); line-height: 1.1; letter-spacing: -0.015em; }

.panel {
  container-type: inline-size;
  display: grid;
  grid-template-columns: minmax(0, 1fr);
  gap: 1rem;
  padding: clamp(0.875rem, 2vw, 1.5rem);
  border: 1px solid var(--border);
  border-radius: 0.875rem;
  background: var(--card);
}

h2 { font: 600 1.625rem/1.15 var(--font-heading); }

/* The question names a file, whose name may be one long word. */
dialog.confirm { overflow-wrap: anywhere; }

/* A message that stays may name any number of columns, and its buttons have to remain in reach. */
.toast > span { max-height: 40dvh; overflow-y: auto; overflow-wrap: anywhere; }

@media print {
  .page { print-color-adjust: exact; }
  .masthead .toolbar { display: none; }
  .panel { break-inside: avoid; }
}
