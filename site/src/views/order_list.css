.order-list { display: grid; gap: 0.6rem }
header { --gap: 0.25rem 1rem }
.score { --gap: 0.25rem 1rem }

.tiles {
  display: grid;
  grid-template-columns: repeat(auto-fill, minmax(12.4rem, 1fr));
  gap: 0.5rem;
}

.tile {
  display: grid;
  grid-template-columns: minmax(0, 1fr) auto;
  gap: 0 0.4rem;
  padding: 0.45rem 0.65rem;
  border: 1px solid var(--border);
  border-radius: var(--radius);
  background: var(--card);
  text-align: start;
}
.tile:hover { border-color: var(--input) }
.tile[aria-pressed="true"] {
  border-color: var(--foreground);
  box-shadow: 0 0 0 1px var(--foreground);
}
.tile > * { overflow: hidden; text-overflow: ellipsis; white-space: nowrap }
.tile strong { grid-column: 1 / -1 }

.standing { display: flex; align-items: center; gap: 0.25rem; font-weight: 600 }
.stranded { background: var(--destructive-soft) }
.stranded .standing { color: var(--destructive) }

.tile.new {
  display: flex;
  align-items: center;
  justify-content: center;
  min-height: 3.4rem;
  border: 1px dashed var(--input);
  background: none;
  color: var(--muted-foreground);
}

@media (max-width: 760px) {
  .tiles { grid-template-columns: 1fr 1fr; gap: 0.35rem }
  .tile { padding-inline: 0.5rem }
  .tile small { font-size: 0.75rem }
  .standing :global(svg) { display: none }
}
