.faults {
  margin: 0;
  padding: 0 0.3rem;
  border: 1px solid var(--border);
  border-radius: var(--panel-radius);
  background: var(--card);
}
.faults :global(td) { padding: 0.2rem 0.3rem; }
.faults :global(th) { padding-inline: 0.75rem; }

.fault-name, .remedy {
  display: grid;
  justify-content: start;
  gap: 0;
  width: 100%;
  padding: 0.25rem 0.45rem;
  border-radius: var(--radius);
  font-size: 0.82rem;
  line-height: 1.3;
  text-align: start;
  white-space: normal;
}
.fault-name b { font-weight: 600; }
.fault-name[aria-current="true"] b { color: var(--primary-text); }
small { font-size: 0.75rem; }

.remedy { color: var(--muted-foreground); }
.remedy.best { background: var(--best-wash); color: var(--foreground); }
.remedy.best .spares { font-weight: 600; }
.remedy[aria-current="true"] { box-shadow: 0 0 0 2px var(--primary-text); }
.unrepairable { display: flex; align-items: center; gap: 0.3rem; color: var(--broken); }

/* A dot is a part, a square is a module, and a square in a frame is the whole unit. */
.scale {
  display: inline-block;
  width: 0.6rem;
  height: 0.6rem;
  margin-right: 0.35rem;
  background: currentColor;
}
.scale[data-scale="part"] { border-radius: 50%; scale: 0.65; }
.scale[data-scale="module"] { border-radius: 2px; }
.scale[data-scale="unit"] { outline: 1.5px solid; outline-offset: 1.5px; scale: 0.8; }

.key { display: flex; flex-wrap: wrap; align-items: center; gap: 0.3rem 1rem; }
.key > span { color: var(--muted-foreground); font-size: 0.78rem; }
.key .cheapest {
  padding: 0.1rem 0.45rem;
  border-radius: var(--radius);
  background: var(--best-wash);
  color: inherit;
  font-weight: 600;
}

@container results (max-width: 34rem) {
  .faults { padding-inline: 0.7rem; }
  .faults :global(td) { padding: 0; }
  .fault-name { padding: 0; font-size: 0.95rem; }
  .remedy {
    width: calc(100% + 0.6rem);
    max-width: none;
    margin-inline: -0.3rem;
    padding-inline: 0.3rem;
  }
  .unrepairable :global(svg) { display: none; }
}
