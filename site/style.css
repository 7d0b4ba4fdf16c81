@import "stet/look";

@palette { color: #0b6e8f }

:root {
  --panel-radius: 0.75rem;
  --page: light-dark(#eef4f6, #0b1216);
  --opened: light-dark(#a86200, #f0b25a);
  --opened-wash: light-dark(#fff8ea, #2a2214);
  --broken: light-dark(#bd3329, #ff9085);
  --better: light-dark(#12703f, #6fd8a0);
  --best-wash: light-dark(#dcf3ea, #14332b);
}

body { background: var(--page); font-variant-numeric: tabular-nums; overflow-wrap: anywhere; }
small { color: var(--muted-foreground); }
.field-error { color: var(--broken); }

[data-tier="clinic"] { --tier: light-dark(#17936a, #4fcf9f); }
[data-tier="workshop"] { --tier: light-dark(#2f7fc4, #6fb4f0); }
[data-tier="factory"] { --tier: light-dark(#7a54c0, #b79af0); }

.better { color: var(--better); font-weight: 600; }
.worse { color: var(--broken); font-weight: 600; }

.panel {
  display: grid;
  grid-template-columns: minmax(0, 1fr);
  align-content: start;
  gap: 0.7rem;
  padding: 1rem;
  border: 1px solid var(--border);
  border-radius: var(--panel-radius);
  background: var(--card);
}
.panel > header { display: flex; flex-wrap: wrap; align-items: center; gap: 0.7rem; }
.panel hgroup { flex: 1; gap: 0; }
.panel h2 { margin: 0; font-size: 1rem; }
.panel hgroup p { margin: 0; color: var(--muted-foreground); font-size: 0.8rem; }

.intro { display: flex; flex-wrap: wrap; align-items: center; gap: 0.5rem; }
.intro p {
  flex: 1 1 20rem;
  max-width: none;
  margin: 0;
  color: var(--muted-foreground);
  font-size: 0.85rem;
}

.fields {
  display: grid;
  grid-template-columns: repeat(auto-fit, minmax(7.5rem, 1fr));
  align-items: start;
  gap: 0.6rem;
}
.input input { width: 100%; min-width: 0; }
.input .unit { flex: none; white-space: nowrap; }
.stack.tight { gap: 0.3rem; }
