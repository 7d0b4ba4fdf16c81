/* With room for both, the outline stays put while the results scroll. */
@media screen and (min-width: 56rem) and (min-height: 30rem) {
  .app {
    display: grid;
    grid-template:
      "bar bar" auto
      "outline totals" auto
      "outline results" minmax(0, 1fr) / 21.5rem minmax(0, 1fr);
    height: 100dvh;
  }
  .app > :global(.top-bar) { grid-area: bar; }
  .app > :global(.outline) { grid-area: outline; border-right: 1px solid var(--border); }
}
