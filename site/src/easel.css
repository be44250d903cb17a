.target { fill: transparent; outline: none; cursor: pointer; }
.target:focus-visible { stroke: var(--ink); stroke-width: 3; stroke-dasharray: 6 5; }

.target.has-cursor {
  fill: var(--ink);
  fill-opacity: 0.05;
  stroke: var(--ink);
  stroke-width: 5;
  stroke-dasharray: none;
}

/* A finger is too blunt for a single candidate, so only a mouse can cross one out in place. */
.candidate-target { fill: var(--red); opacity: 0; pointer-events: none; cursor: pointer; }
@media (hover: hover) {
  .target:hover { fill: var(--ink); fill-opacity: 0.05; }
  .candidate-target { pointer-events: auto; }
  .candidate-target:hover { opacity: 0.2; }
}
