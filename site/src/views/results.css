main {
  container: results / inline-size;
  display: flex;
  flex-direction: column;
  grid-area: results;
  min-width: 0;
}
.topics { flex: none; margin: 0 1rem; }
.topic {
  position: relative;
  display: grid;
  grid-template-columns: minmax(0, 1fr);
  grid-auto-rows: max-content;
  gap: 0.75rem;
  margin: 0;
  padding: 0.75rem 1rem 1rem;
  overflow-y: auto;
}

/* This lets the table of faults be as tall as the space that scrolls. */
@media screen and (min-width: 56rem) and (min-height: 30rem) {
  .topic { container-type: size; flex: 1; }
}
