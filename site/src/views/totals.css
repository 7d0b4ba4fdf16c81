.totals { display: grid; grid-area: totals; grid-template-columns: minmax(0, 1fr); gap: 0.5rem; padding: 0.75rem 1rem 0.25rem; }
dl { display: flex; flex-wrap: wrap; gap: 0.6rem; margin: 0; }
dt, dd { margin: 0; }
.alert { max-width: none; margin: 0; }

/* A card is at least as wide as its figures, and takes a new row if need be. Only a figure that's
   wider than a whole row is broken. */
.tile {
  flex: 1 1 5rem;
  max-width: 100%;
  overflow-wrap: break-word;
  padding: 0.5rem 0.85rem;
  border: 1px solid var(--border);
  border-radius: var(--panel-radius);
  background: var(--card);
}
.tile:last-child { flex: 1.2 1 6rem; }
dt { color: inherit; font-size: 0.8rem; font-weight: 600; }
.amount { display: flex; flex-wrap: wrap; align-items: baseline; gap: 0 0.5rem; font-size: 0.9rem; }
.amount > :global(span) { white-space: nowrap; }
.amount b { max-width: 100%; font-size: 1.6rem; font-weight: 700; letter-spacing: -0.02em; line-height: 2rem; }
.tile:first-child .amount b { color: var(--primary-text); }
.note { color: var(--muted-foreground); font-size: 0.75rem; }
.parts { display: flex; flex-wrap: wrap; gap: 0 0.3em; }

.bar {
  display: flex;
  height: 0.9rem;
  margin: 0.55rem 0;
  overflow: hidden;
  border-radius: 0.3rem;
  background: var(--border);
}
.bar i { background: var(--tier); transition: width 0.3s; }
.by-site { display: flex; flex-wrap: wrap; justify-content: space-between; gap: 0 0.5rem; }
.by-site b { color: var(--tier); }

@media (max-width: 44rem) {
  .tile, .tile:last-child { flex: 1 1 40%; }
}
