.desk {
  display: grid;
  grid-template:
    "easel header" auto
    "easel workings" auto
    "easel citations" 1fr
    / clamp(20rem, 100dvh - 8rem, 52%) minmax(0, 1fr);
  gap: 1rem clamp(1.5rem, 4vw, 3rem);
  align-items: start;
}

@media (max-width: 50rem) {
  .desk { grid-template: "header" "easel" "workings" "citations" / minmax(0, 1fr); }
}

header { grid-area: header; }
header p { margin: 0; }
h2 { margin: 0 0 0.35rem; font-size: clamp(1.2rem, 2.2vw, 1.5rem); }
h2 em { font-weight: 400; }

.easel {
  grid-area: easel;
  width: 100%;
  max-width: 36rem;
  justify-self: center;
  scroll-margin: 1rem;
}

/* A rejection covers the pad and doesn't replace it, so that the clues stay under the pointer. */
.workings { grid-area: workings; display: grid; grid-template-columns: minmax(0, 1fr); }
.workings > :global(*) { grid-area: 1 / 1; }
.is-covered { visibility: hidden; }

.desk > :global(.citations) { grid-area: citations; }
.workings, .desk > :global(.citations) { padding-top: 0.8rem; border-top: 1px solid var(--hairline); }

/* In a short window the board stays in sight while the clues scroll. */
@media (min-width: 50.01rem) {
  .easel { position: sticky; top: 0.5rem; }
}
