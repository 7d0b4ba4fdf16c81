.emblem {
  display: grid;
  flex: none;
  place-items: center;
  width: 2.4rem;
  height: 2.4rem;
  border-radius: 0.6rem;
  background: color-mix(in srgb, var(--tier) 15%, transparent);
  color: var(--tier);
  font-size: 1.2rem;
}
