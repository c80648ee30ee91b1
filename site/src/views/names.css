/* A long name wraps, since two may differ only at the end. */
.name {
  display: inline-flex;
  align-items: baseline;
  width: max-content;
  max-width: 12rem;
  overflow-wrap: anywhere;
  white-space: normal;
  text-align: start;
  vertical-align: bottom;
}

.members { display: flex; flex-wrap: wrap; gap: 0.15rem 0.9rem; }
