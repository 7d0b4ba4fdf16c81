.work { margin: 0; padding: 0; border: 0; }
.work > :global(.figure) {
  display: grid;
  grid-template-columns: 6.5rem minmax(0, 1fr);
  align-items: start;
  gap: 0 0.6rem;
}
.work :global(.figure > :has(.field-error)) { grid-column: 1 / -1; }
