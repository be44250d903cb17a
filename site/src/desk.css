.desk {
  display: grid;
  grid-template:
    "easel header" auto
    "easel workings" auto
    "easel citations" 1fr
    / clamp(20rem, 100dvh - 8rem, 52%) minmax(0, 1fr);
  gap: 1rem clamp(1.5rem, 4vw, 3rem);
  align-items: start;
}

@media (max-width: 50rem) {
  .desk { grid-template: "header" "easel" "workings" "citations" / minmax(0, 1fr); }
}

header { grid-area: header; }
header p { margin: 0; }
h2 { margin: 0 0 0.35rem; font-size: clamp(1.2rem, 2.2vw, 1.5rem); }
h2 em { font-weight: 400; }

.easel {
  grid-area: easel;
  width: 100%;
  max-width: 36rem;
  justify-self: center;
  scroll-margin: 1rem;
}

/* A rejection covers the pad and doesn't replace it, so that the clues stay under the pointer. */
.workings { grid-area: workings; display: grid; grid-template-columns: minmax(0, 1fr); }
.workings > * { grid-area: 1 / 1; }
.is-covered { visibility: hidden; }

.citations { grid-area: citations; }
.workings, .citations { padding-top: 0.8rem; border-top: 1px solid var(--hairline); }

.rejection {
  display: grid;
  place-content: center start;
  justify-items: start;
  padding: 1rem 1.5rem;
  border-left: 5px solid var(--blue);
  background: var(--sheet);
}

.rejection h3 { font-size: 1.4rem; color: var(--blue); }
.rejection p { margin: 0 0 1rem; }

ul {
  display: flex;
  flex-wrap: wrap;
  gap: 0.35rem;
  margin: 0 0 0.8rem;
  padding: 0;
  list-style: none;
}

li { margin: 0; }

.citation {
  display: grid;
  place-content: center;
  gap: 0;
  width: 100%;
  min-width: 4.9rem;
  height: 2.4rem;
  padding: 0 0.6rem;
  border: 2px solid var(--yellow);
  border-radius: var(--radius);
  background: var(--yellow-wash);
  font-size: 0.95rem;
  line-height: 1.05;
  text-align: center;
  white-space: nowrap;
  transition: background 0.2s, border-color 0.2s, color 0.2s;
}

.citation small { color: inherit; font-size: 0.8rem; line-height: 1; }

.citation[aria-pressed="true"] {
  border-color: var(--blue);
  background: var(--blue);
  color: var(--sheet);
}

.citation.is-dimmed {
  border-color: var(--ghost);
  background: var(--ghost-wash);
  color: var(--faded);
}

@media (hover: hover) {
  .citation.is-pointed { border-color: var(--ink); }
}

.primary { width: 100%; min-height: 2.8rem; font-size: 1.1rem; font-weight: 700; }

/* In a short window the board stays in sight while the clues scroll. */
@media (min-width: 50.01rem) {
  .easel { position: sticky; top: 0.5rem; }
}
