/* The height is kept, so that the clues below don't move when a remark comes or goes. */
.remarks { min-height: 6.6rem; margin-top: 0.3rem; font-size: 0.95rem; }
.remarks:has(+ :global(.reasons)) { min-height: 0; }
p { display: flex; gap: 0.5rem; margin: 0 0 0.3rem; line-height: 1.4; }
p :global(svg) { flex: none; margin-top: 0.15rem; }
.advice { font-style: italic; color: var(--faded); }
.hint :global(svg) { color: var(--blue); }
.breakage :global(svg), .breakage strong { color: var(--guess); }
.is-real :global(svg) { fill: var(--red); color: var(--red); }
.is-real strong { color: var(--red); }
