header hgroup { min-width: 14rem; }
i { flex: none; background: var(--tier, #8fa5b088); }
.key { display: flex; gap: 0.8rem; }
.key i {
  display: inline-block;
  width: 0.6rem;
  height: 0.6rem;
  margin-right: 0.3rem;
  border-radius: 2px;
}

.losses { margin: 0; padding: 0; }
.losses li {
  display: grid;
  align-items: center;
  gap: 0.2rem 1rem;
  margin: 0;
  padding: 0.35rem 0;
  border-top: 1px solid var(--border);
}
.words { display: grid; line-height: 1.3; }
.words b { font-weight: 600; }

.now, .before {
  display: flex;
  flex-wrap: wrap;
  align-items: center;
  gap: 0 0.4rem;
  font-size: 0.82rem;
  line-height: 1.2;
  white-space: nowrap;
}
.bars i { border-radius: 0 3px 3px 0; transition: width 0.3s; }
.now i { height: 1rem; }
.before { color: var(--muted-foreground); font-size: 0.75rem; }
.before i { height: 0.4rem; }

@container results (min-width: 40rem) {
  .losses li { grid-template-columns: 2fr 3fr; }
}
