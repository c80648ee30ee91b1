.name {
  display: inline-block;
  max-width: 12rem;
  overflow: hidden;
  text-overflow: ellipsis;
  white-space: nowrap;
  vertical-align: bottom;
}

.members { display: flex; flex-wrap: wrap; gap: 0.15rem 0.9rem; }
