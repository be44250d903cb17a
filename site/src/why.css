.reasons {
  margin-top: 0.3rem;
  padding: 0.3rem 0.4rem 0.5rem 0.75rem;
  border-left: 5px solid var(--blue);
  outline: none;
  background: var(--sheet);
  font-size: 0.95rem;
}

header { display: flex; align-items: center; }
h4 { margin: 0 auto 0 0; font-size: 1rem; color: var(--blue); }
p { margin: 0; line-height: 1.4; }
.answer + .answer { margin-top: 0.35rem; padding-top: 0.35rem; border-top: 1px solid var(--hairline); }

.leads { display: flex; flex-wrap: wrap; align-items: center; gap: 0.3rem; }
.leads:has(button) { margin-block: 0.2rem; }
.leads span { font-size: 0.9rem; font-style: italic; color: var(--faded); }
.leads button { padding-inline: 0.5rem; box-shadow: none; }

.need { border: 1px solid var(--blue); border-radius: 1rem; background: var(--sheet); color: var(--blue); }
.need.is-guess { border: 2px dashed var(--guess); color: var(--guess); font-weight: 700; }

.cite { margin-left: auto; border: 2px solid var(--yellow); background: var(--yellow-wash); }
.cite.is-cited { border-color: var(--blue); background: var(--blue); color: var(--sheet); }

/* On a phone the reasons go just under the board, so that both can be seen. */
@media (max-width: 50rem) {
  .reasons { order: -1; margin: 0 0 0.8rem; }
}
