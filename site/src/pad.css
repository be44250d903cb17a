.pad { display: flex; flex-direction: column; }

.keys {
  display: grid;
  grid-template-columns: 3.6rem repeat(var(--side), minmax(0, 1fr));
  gap: 0.35rem;
  align-items: center;
}

.keys span { font-style: italic; }

.keys button {
  position: relative;
  height: 2.5rem;
  padding: 0;
  border: 1px solid var(--ghost-ink);
  background: var(--sheet);
  font-size: 1.3rem;
}

.keys button:enabled:hover { border-color: var(--ink); }
.keys button[aria-pressed="true"] { background: var(--ink); color: var(--sheet); }

s {
  padding-inline: 0.2em;
  text-decoration: none;
  background: linear-gradient(to top left, transparent 46%, var(--red) 47% 53%, transparent 54%);
}

/* The key that does the same, which is no use without a keyboard. */
small {
  position: absolute;
  right: 0.35rem;
  bottom: 0;
  font-size: 0.65rem;
  text-transform: uppercase;
}

@media (hover: none) {
  small { display: none; }
}

.tools { display: flex; flex-wrap: wrap; margin-top: 0.35rem; }
.last { margin-left: auto; }

.guess-count {
  align-self: center;
  margin-left: auto;
  padding-inline: 0.4rem;
  font-size: 0.9rem;
  font-style: italic;
  color: var(--faded);
}

.guess-count.has-some { font-weight: 700; color: var(--guess); }

/* On a phone the tools close up, so that they keep to one line. */
@media (max-width: 26rem) {
  .tools { justify-content: space-between; }
  .tools button { gap: 0.2rem; padding-inline: 0.15rem; }
  .last { margin-left: 0; }
}
