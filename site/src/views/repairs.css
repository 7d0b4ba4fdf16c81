.repairs { display: grid; grid-template-columns: minmax(0, 1fr); align-items: start; gap: 1rem; }
footer {
  display: flex;
  align-items: center;
  justify-content: space-between;
  gap: 0.5rem;
  margin-top: 0.5rem;
}
footer button { flex: none; }

@container results (min-width: 54rem) {
  .repairs { grid-template-columns: minmax(0, 1fr) clamp(21rem, 38%, 32rem); }

  /* The table and its footer stay in view while a long job sheet scrolls past. */
  .fault-list { position: sticky; top: 0; }
  .fault-list :global(.faults) { max-height: calc(100cqh - 2.4rem); }
}
