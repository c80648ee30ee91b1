.follow { align-self: center; }

@container (max-width: 55rem) {
  .follow { grid-column: 1 / -1; }
}
