h3 { flex-wrap: wrap; column-gap: 1rem; }
section { margin: 0; padding-block: 0.6rem 0.3rem; border-top: 1px solid var(--hairline); }

ul {
  display: grid;
  grid-template-columns: repeat(7, minmax(0, 1fr));
  gap: 0.4rem;
  margin: 0;
  padding: 0;
  list-style: none;
}

li { margin: 0; }

@media (max-width: 36rem) {
  ul { grid-template-columns: repeat(4, minmax(0, 1fr)); }
}

a {
  position: relative;
  display: grid;
  gap: 0.15rem;
  padding: 0.45rem 0.45rem 0.1rem;
  border-radius: var(--radius);
  color: var(--ink);
  text-decoration: none;
}

a:hover { background: var(--ghost); }
a[aria-current] { background: var(--blue-wash); color: var(--blue); font-weight: 700; }
a span { text-align: center; }

.score { margin: 0 0 0.5rem; font-size: 0.9rem; font-style: italic; color: var(--faded); }

i {
  position: absolute;
  right: 0;
  bottom: 0.7rem;
  display: grid;
  place-content: center;
  width: 2rem;
  aspect-ratio: 1;
  border: 2px solid var(--page);
  border-radius: 50%;
  background: var(--red);
  color: var(--sheet);
}

i.is-gold { background: var(--yellow); color: var(--on-yellow); }
i.is-gold :global(svg) { fill: currentColor; }

.fresh {
  display: grid;
  place-content: center;
  justify-items: center;
  gap: 0.2rem;
  width: calc(100% - 0.9rem);
  height: auto;
  aspect-ratio: 1;
  margin: 0.45rem;
  padding: 0;
  border: 1px dashed var(--faded);
  font-size: clamp(0.7rem, 2vw, 0.85rem);
  line-height: 1.1;
  text-align: center;
  white-space: normal;
}

.fresh:hover { background: var(--ghost); }

h4 { margin: 0.2rem 0 0.3rem; }

.exercises { display: flex; flex-wrap: wrap; margin-bottom: 0.5rem; }

.exercises a {
  display: flex;
  align-items: center;
  justify-content: center;
  gap: 0.3rem;
  min-width: 2.75rem;
  height: 2.75rem;
  padding: 0 0.4rem;
  border: 1px solid var(--hairline);
}

.exercises i { position: static; width: 1.5rem; border: none; }
