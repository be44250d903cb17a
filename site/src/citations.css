ul {
  display: flex;
  flex-wrap: wrap;
  gap: 0.35rem;
  margin: 0 0 0.8rem;
  padding: 0;
  list-style: none;
}

li { margin: 0; }

.citation {
  display: grid;
  place-content: center;
  gap: 0;
  width: 100%;
  min-width: 4.9rem;
  height: 2.4rem;
  padding: 0 0.6rem;
  border: 2px solid var(--yellow);
  border-radius: var(--radius);
  background: var(--yellow-wash);
  font-size: 0.95rem;
  line-height: 1.05;
  text-align: center;
  white-space: nowrap;
  transition: background 0.2s, border-color 0.2s, color 0.2s;
}

.citation small { color: inherit; font-size: 0.8rem; line-height: 1; }

.citation[aria-pressed="true"] {
  border-color: var(--blue);
  background: var(--blue);
  color: var(--sheet);
}

.citation.is-dimmed {
  border-color: var(--ghost);
  background: var(--ghost-wash);
  color: var(--faded);
}

@media (hover: hover) {
  .citation.is-pointed { border-color: var(--ink); }
}

.primary { width: 100%; min-height: 2.8rem; font-size: 1.1rem; font-weight: 700; }
