.outline {
  display: flex;
  flex-direction: column;
  min-height: 0;
  background: var(--card);
  outline: 0;
}
header {
  display: flex;
  flex-wrap: wrap;
  align-items: center;
  gap: 0.2rem 0.3rem;
  padding: 0.75rem 1rem 0.4rem;
}
h2 { flex: 1; margin: 0; font-size: 1rem; }
header p {
  max-width: none;
  width: 100%;
  margin: 0;
  color: var(--muted-foreground);
  font-size: 0.78rem;
}

.rows { flex: 1; min-height: 8rem; padding: 0 0.5rem 0.5rem; border: 0; background: none; }
.item-row { display: flex; flex: 1; align-items: center; gap: 0.4rem; width: 100%; min-width: 0; }
.item-row :global(svg) { flex: none; color: var(--primary-text); }
.name { overflow: hidden; font-weight: 600; text-overflow: ellipsis; white-space: nowrap; }
.item-row[data-kind="part"] .name { font-weight: 400; }
.item-row[data-kind="part"] :global(svg) { color: var(--muted-foreground); }
.price { flex: none; margin-left: auto; }

@media screen and (width < 56rem) {
  .outline { margin-top: 0.5rem; border-block: 1px solid var(--border); }
  .rows { max-height: 50vh; }
}
