header {
  display: grid;
  grid-template: "figure theorem stamp" / 18rem minmax(0, 1fr) auto;
  gap: 1rem clamp(1rem, 4vw, 3rem);
  align-items: center;
}

@media (max-width: 56rem) {
  header { grid-template: "figure stamp" "theorem theorem" / minmax(0, 1fr) auto; }
  header > :global(svg) { max-width: 18rem; }
}

.stamp {
  grid-area: stamp;
  justify-self: center;
  display: grid;
  place-content: center;
  width: 4.6em;
  aspect-ratio: 1;
  margin-right: 0.5rem;
  border-radius: 50%;
  outline: 0.1em solid;
  outline-offset: -0.4em;
  background: var(--red);
  color: var(--sheet);
  font-size: clamp(1.1rem, 2.6vw, 1.9rem);
  font-weight: 700;
  rotate: -12deg;
}

.stamp.is-gold { background: var(--yellow); color: var(--on-yellow); }

.theorem { grid-area: theorem; display: grid; gap: 0.6rem; }
.theorem p, h2 { margin: 0; }
h2 { margin-top: -0.5rem; font-size: clamp(1.4rem, 3vw, 2rem); }
h2 em, h3 em { font-weight: 400; }

h3 {
  margin: 2rem 0 1rem;
  padding-top: 1rem;
  border-top: 1px solid var(--hairline);
  font-size: 1.25rem;
}

.premises, .plates { margin: 0; padding: 0; list-style: none; }
li { margin: 0; }
.premises { display: flex; flex-wrap: wrap; gap: 0.35rem; }

.premises li {
  padding: 0.2rem 0.7rem;
  border-radius: var(--radius);
  background: var(--blue);
  color: var(--sheet);
}

.premises .is-spare {
  background: var(--ghost);
  color: var(--faded);
  text-decoration: line-through;
}

.credit { display: flex; gap: 0.5rem; align-items: center; }
.credit :global(svg) { flex: none; width: 1.5rem; height: 1.5rem; color: var(--faded); }
.credit.is-gold :global(svg) { fill: var(--yellow); color: var(--yellow-edge); }

.plates {
  display: grid;
  grid-template-columns: repeat(auto-fill, minmax(14rem, 1fr));
  gap: 1.5rem;
}

.plates li { width: 100%; max-width: 19rem; justify-self: center; break-inside: avoid; }
.plates p { margin: 0.5rem 0 0 5%; line-height: 1.4; }

.escapes {
  grid-template-columns: repeat(auto-fill, minmax(9.5rem, 1fr));
  gap: 1rem;
  font-size: 0.9rem;
}

.ordinal { color: var(--faded); }
.absurd { color: var(--red); white-space: nowrap; }

@media screen and (prefers-reduced-motion: no-preference) {
  .stamp { animation: stamp 0.45s 0.1s cubic-bezier(0.5, 0, 0.3, 1.4) backwards; }
  .steps li { animation: rise 0.5s ease-out backwards; }
}

@keyframes stamp { from { scale: 1.8; opacity: 0; } }
@keyframes rise { from { translate: 0 0.8rem; opacity: 0; } }

.proof { overflow-x: clip; }
