.repairs { display: grid; grid-template-columns: minmax(0, 1fr); align-items: start; gap: 1rem; }

@container results (min-width: 54rem) {
  .repairs { grid-template-columns: minmax(0, 1fr) clamp(21rem, 38%, 32rem); }
}
