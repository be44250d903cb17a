.desk {
  display: grid;
  grid-template:
    "easel header" auto
    "easel workings" auto
    "easel citations" 1fr
    / clamp(20rem, 100dvh - 8rem, 52%) minmax(0, 1fr);
  gap: 1rem clamp(1.5rem, 4vw, 3rem);
  align-items: start;
}

@media (max-width: 50rem) {
  .desk { grid-template: "header" "easel" "workings" "citations" / minmax(0, 1fr); }
}

header { grid-area: header; }
header p { margin: 0; }
h2 { margin: 0 0 0.35rem; font-size: clamp(1.2rem, 2.2vw, 1.5rem); }
h2 em { font-weight: 400; }

.easel { grid-area: easel; width: 100%; max-width: 36rem; justify-self: center; scroll-margin: 1rem; }
.workings { grid-area: workings; }
.citations { grid-area: citations; }
.workings, .citations { padding-top: 0.8rem; border-top: 1px solid var(--hairline); }

.rejection { padding: 0.8rem 1rem; background: var(--sheet); border-left: 5px solid var(--blue); }
.rejection p { margin: 0 0 0.7rem; }

ul {
  display: grid;
  grid-template-columns: repeat(auto-fill, minmax(9.4rem, 1fr));
  gap: 0.35rem;
  margin: 0 0 0.8rem;
  padding: 0;
  list-style: none;
}

li { margin: 0; }

.citation {
  display: grid;
  place-content: center;
  gap: 0;
  width: 100%;
  height: 2.4rem;
  padding: 0;
  border: 2px solid var(--yellow);
  border-radius: var(--radius);
  background: var(--yellow-wash);
  font-size: 0.95rem;
  line-height: 1.05;
  text-align: center;
  white-space: nowrap;
  transition: background 0.2s, border-color 0.2s, color 0.2s;
}

.citation small { color: inherit; font-size: 0.8rem; line-height: 1; }
.citation[aria-pressed="true"] { border-color: var(--blue); background: var(--blue); color: var(--sheet); }
.citation.is-dimmed { border-color: var(--ghost); background: var(--ghost-wash); color: var(--faded); }
@media (hover: hover) {
  .citation.is-pointed { border-color: var(--ink); }
}

.primary { width: 100%; min-height: 2.8rem; font-size: 1.1rem; font-weight: 700; }
