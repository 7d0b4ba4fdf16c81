.top-bar {
  display: flex;
  align-items: center;
  gap: 0.7rem;
  padding: 0.5rem 1rem;
  border-bottom: 1px solid var(--border);
  background: var(--card);
}
.mark {
  display: grid;
  flex: none;
  place-items: center;
  width: 2rem;
  height: 2rem;
  border-radius: 0.5rem;
  background: #0b6e8f;
  color: white;
  font-size: 1.15rem;
}
h1 { margin: 0; font-size: 1.1rem; line-height: 1.1; }
p { margin: 0; color: var(--muted-foreground); font-size: 0.85rem; }
.commands { display: flex; flex: none; margin-left: auto; }

@media (max-width: 68rem) {
  p { display: none; }
}
