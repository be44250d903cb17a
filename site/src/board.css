/* The claim in shapes.stet, that no seal hides a covered crossing, goes by the sizes there. Giving
   .ring or .halo a stroke-width here would undo it, and so would a font that outgrows its ring. */

.board { display: block; width: 100%; height: auto; overflow: visible; user-select: none; }
text { text-anchor: middle; dominant-baseline: central; fill: var(--ink); }

.paper { fill: var(--sheet); }
.frame { fill: none; stroke: var(--ink); stroke-width: 4; }
.rules { stroke: var(--ink); stroke-width: 1.2; opacity: 0.4; }
.axes text { font-size: 24px; font-style: italic; fill: var(--faded); }
.is-live .axes text { font-size: 18px; }

/* A cage is several overlapping boxes. Its fill is painted last, to hide the strokes inside it. */
.cage { fill: var(--yellow-wash); stroke: var(--yellow); stroke-width: 5; paint-order: stroke; }
.cage.is-lit, .cage.is-used { fill: var(--blue-wash); stroke: var(--blue); }
.cage.is-broken { fill: var(--red-wash); stroke: var(--red); }
.cage.is-dimmed { fill: var(--ghost-wash); stroke: var(--ghost); }

.seal { --face: var(--yellow); --edge: var(--yellow-edge); --symbol: var(--on-yellow); }
.seal.is-lit { --face: var(--blue); --edge: var(--blue); --symbol: var(--sheet); }
.seal.is-broken { --face: var(--red); --edge: var(--red); --symbol: var(--sheet); }
.seal.is-dimmed { --face: var(--ghost-wash); --edge: var(--ghost); --symbol: var(--ghost-ink); }
.seal text { font: 700 19px var(--font-figures); fill: var(--symbol); }
.reach { fill: transparent; }
.halo { fill: var(--blue-wash); stroke: var(--blue); }
.face { fill: var(--face); stroke: var(--edge); stroke-width: 2; }

.sign {
  fill: none;
  stroke: var(--symbol);
  stroke-width: 3.2;
  stroke-linecap: round;
  stroke-linejoin: round;
}

.cage, .face, .sign, text { transition: fill 0.25s, stroke 0.25s; }

.band { fill: var(--blue-wash); opacity: 0.45; }
.band.is-broken { fill: var(--red-wash); opacity: 0.7; }
.band-edge { fill: none; stroke: var(--blue); stroke-width: 4; }
.band-edge.is-broken { stroke: var(--red); stroke-width: 6; }

.digit { font: 50px var(--font-figures); }
.candidate text { font: 700 26px var(--font-figures); }
.cell.is-lit text { font-weight: 700; fill: var(--blue); }
.cell.is-broken text { font-weight: 700; fill: var(--red); }
.cell.is-dimmed text { font-weight: 400; fill: var(--ghost-ink); }
.cell .candidate.struck text { font-weight: 400; fill: var(--faded); opacity: 0.7; }
.struck path { stroke: var(--red); stroke-width: 2.5; stroke-linecap: round; }

.is-live .seal { cursor: pointer; }
@media (hover: hover) {
  .seal.is-pointed:not(.is-used) .reach { fill: var(--edge); opacity: 0.35; }
}
.is-live .candidate text { font-size: 22px; }
.is-live .struck path { stroke: var(--ghost-ink); stroke-width: 1.5; }
.is-live .cell .candidate.struck text { opacity: 0.3; }

/* A guess has a dashed ring and leans, so that it doesn't take color to see one. A mark that a
   reason or a break needs is bold, on a disc. */
.ring { fill: none; stroke: var(--blue); }
.ring.is-needed { fill: var(--sheet); }
.ring.is-guess { stroke: var(--guess); stroke-dasharray: 4.5 3.2; }
.ring.is-guess.is-needed { fill: var(--guess-wash); }

.board .cell .digit.is-needed,
.board .cell .candidate.is-needed text { font-weight: 700; fill: var(--blue); opacity: 1; }
.board .cell .digit.is-guess,
.board .cell .candidate.is-guess text { font-style: italic; fill: var(--guess); opacity: 1; }
.board .is-needed path { stroke: var(--blue); }
.board .is-guess path { stroke: var(--guess); }

/* In a rejection's grid, the player's own digits are underlined. */
.underline { stroke: var(--ink); stroke-width: 4; stroke-linecap: round; }
.cell.is-lit .underline { stroke: var(--blue); }

.alarm { fill: var(--red); fill-opacity: 0.13; stroke: var(--red); stroke-width: 4; }

@media (prefers-reduced-motion: no-preference) {
  .is-live .alarm, .is-live .band-edge.is-broken { animation: crack 0.7s ease-out; }
}

@keyframes crack { from { stroke-width: 26; stroke-opacity: 0.2; fill-opacity: 0.7; } }

.is-thumbnail { margin: -3.5% 0 0 -3.5%; }
.is-thumbnail .axes { display: none; }
