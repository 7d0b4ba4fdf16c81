/* A field with no unit is a plain input, whose refusal stands a little further off. */
.figure:not(:has(.unit)) { display: grid; gap: 0.3rem; }

/* It stands where Stet's own notices do, at the foot of the window. */
.refusals {
  position: fixed;
  inset: auto 1rem 1rem;
  z-index: 10;
  display: grid;
  gap: 0.4rem;
  width: fit-content;
  margin-inline: auto;
}
.refusal {
  display: flex;
  align-items: center;
  justify-content: space-between;
  gap: 0.8rem;
  padding: 0.6rem 1rem;
  border: 1px solid var(--broken);
  border-radius: var(--radius);
  background: var(--card);
  box-shadow: 0 0.25rem 1rem #0003;
}
.refusal :global(button) { flex: none; }
