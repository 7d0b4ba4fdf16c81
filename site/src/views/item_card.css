.item-card {
  display: grid;
  gap: 0.4rem;
  padding: 0.7rem 1rem;
  border-top: 1px solid var(--border);
}
h3 { margin: 0; font-size: 0.95rem; }
dl {
  display: grid;
  grid-template-columns: auto minmax(0, 1fr);
  align-items: center;
  gap: 0.1rem 0.8rem;
  margin: 0;
  font-size: 0.82rem;
}
dt { margin: 0; color: var(--muted-foreground); font-weight: 400; white-space: nowrap; }
dd { margin: 0; }
.holder { display: flex; align-items: center; min-height: 1.8rem; }
select { width: 100%; min-height: 1.8rem; padding-block: 0; font-size: inherit; }
.actions { display: flex; flex-wrap: wrap; gap: 0.3rem; }
.actions .icon { margin-left: auto; }
