.cutaway {
  --steel: light-dark(#a9bcc5, #46575f);
  --fill: light-dark(#f1f6f8, #172126);
  margin: 0;
  font-size: 0.72rem;
  line-height: 1.25;
}

/* A vaccine refrigerator is a chest, with its lid on top and a handle in the middle. */
.lid {
  height: 0.95rem;
  margin: 0 -0.2rem 2px;
  border-radius: 0.8rem 0.8rem 0.2rem 0.2rem;
  background: linear-gradient(var(--card), var(--card)) center 70% / 4rem 3px no-repeat, var(--steel);
}
.feet { height: 0.35rem; margin: 0 1.5rem; border-inline: 1.8rem solid var(--steel); }

.piece {
  display: flex;
  flex: 1 1 auto;
  flex-wrap: wrap;
  gap: 0.25rem;
  min-width: 0;
  padding: 0.25rem 0.35rem 0.35rem;
  border: 1.5px solid var(--steel);
  border-radius: 0.45rem;
  background-color: var(--fill);
  transition: background-color 0.2s, border-color 0.2s;
}
.tag { display: flex; align-items: center; gap: 0.2rem; width: 100%; font-weight: 600; }
.broken { color: var(--broken); }
.broken > :global(svg:first-child) { fill: currentColor; }

.piece[data-kind="part"] {
  padding: 0.2rem 0.35rem;
  border-width: 1px;
  border-radius: 0.3rem;
  background-color: var(--card);
}
.piece[data-kind="part"] > .tag { justify-content: center; }
.piece[data-kind="part"] > .tag:not(.broken) { font-weight: 400; }
.piece[data-kind="sealed_module"] {
  background-image: repeating-linear-gradient(135deg, #8fa5b033 0 3px, transparent 3px 7px);
}

.cutaway [data-action="open"] {
  border: 1.5px dashed var(--opened);
  background-color: var(--opened-wash);
}

/* All that's inside a replaced module is new along with it. */
.cutaway [data-action="replace"], .cutaway [data-action="replace"] .piece {
  --broken: #ffe58a;
  border-color: #8fd0e6;
  background-color: #0b6e8f;
  color: white;
}

figcaption {
  display: flex;
  flex-wrap: wrap;
  justify-content: center;
  gap: 0.8rem;
  margin-top: 0.4rem;
  font-size: inherit;
}
figcaption > span { display: flex; align-items: center; gap: 0.25rem; }
figcaption i { width: 0.9rem; height: 0.7rem; border-radius: 2px; }
