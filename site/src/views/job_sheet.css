.job-sheet {
  display: grid;
  gap: 0.65rem;
  padding: 0.75rem 1rem;
  border: 1px solid var(--border);
  border-radius: var(--panel-radius);
  background: var(--card);
}

header { display: flex; align-items: start; gap: 0.15rem; }
hgroup { flex: 1; min-width: 0; }
h2 { margin: 0; font-size: 1.15rem; }
.verdict { margin: 0; color: var(--muted-foreground); font-size: 0.85rem; }

.site-choice { display: grid; grid-template-columns: repeat(3, 1fr); gap: 0.4rem; }
.site-choice button {
  display: grid;
  justify-content: center;
  gap: 0;
  padding: 0.25rem 0.5rem;
  line-height: 1.25;
  text-align: center;
  border: 1px solid var(--border);
  border-radius: var(--radius);
}
.site-choice button.best { background: var(--best-wash); }
.site-choice button[aria-pressed="true"] {
  border-color: var(--primary-text);
  box-shadow: 0 0 0 1px var(--primary-text);
}

.steps { display: grid; gap: 0.3rem; margin: 0; padding: 0; font-size: 0.85rem; }
.steps li { display: grid; grid-template-columns: auto 1fr auto; gap: 0.5rem; margin: 0; }
.steps b { font-weight: 600; }
.steps :global(svg) { margin-top: 0.15rem; color: var(--muted-foreground); }
.steps [data-action="open"] :global(svg) { color: var(--opened); }
.steps [data-action="replace"] :global(svg) { color: var(--primary-text); }

footer { display: grid; gap: 0.45rem; padding-top: 0.5rem; border-top: 1px solid var(--border); }
.total { display: flex; justify-content: space-between; margin: 0; font-weight: 700; }
.shares { display: flex; height: 0.5rem; overflow: hidden; border-radius: 1rem; }
.charges { display: flex; flex-wrap: wrap; justify-content: space-between; gap: 0.5rem; margin: 0; }
.charges dt { color: var(--muted-foreground); font-size: 0.75rem; font-weight: 400; }
.charges dd { margin: 0; font-size: 0.85rem; }
.charges i {
  display: inline-block;
  width: 0.5rem;
  height: 0.5rem;
  margin-right: 0.3rem;
  border-radius: 50%;
}
[data-charge="parts"] { background: var(--primary-text); }
[data-charge="labor"] { background: var(--opened); }
[data-charge="travel"] { background: var(--muted-foreground); }
[data-charge="downtime"] { background: var(--broken); }

.why { display: block; font-style: italic; }
.obstacles {
  padding: 0.7rem 0.9rem;
  border-radius: var(--radius);
  background: color-mix(in srgb, var(--broken) 9%, transparent);
}
.obstacles h3 { margin: 0; color: var(--broken); font-size: 0.9rem; }
.obstacles ul { margin: 0.3rem 0 0; padding-left: 1.1rem; font-size: 0.85rem; }
