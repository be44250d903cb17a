@import "stet/look";

@palette { color: #17558f; gray: warm }

/* The colors are after Oliver Byrne's Euclid of 1847. Yellow is a clue, blue is a clue that's in
   use, and red is a contradiction. Violet, which he did without, is a guess. */
:root {
  --page: light-dark(#f6efdf, #191815);
  --sheet: light-dark(#fffcf4, #23211d);
  --ink: light-dark(#1f1b16, #efe7d6);
  --faded: light-dark(#6b6252, #aaa08c);
  --hairline: light-dark(#d9cfb8, #443f35);
  --yellow: light-dark(#f5bb2b, #dba728);
  --yellow-edge: light-dark(#b98509, #dba728);
  --yellow-wash: light-dark(#fdeebf, #453a1b);
  --on-yellow: #1f1b16;
  --blue: light-dark(#17558f, #7db7ee);
  --blue-wash: light-dark(#d3e5f5, #1f3850);
  --red: light-dark(#c9301c, #ff8873);
  --red-wash: light-dark(#fadbd2, #502720);
  --guess: light-dark(#7a3d9c, #d3a6f0);
  --guess-wash: light-dark(#ead7f7, #46305a);
  --ghost: light-dark(#e4dccb, #38342c);
  --ghost-wash: light-dark(#f8f4e9, #282621);
  --ghost-ink: light-dark(#b3a993, #686153);

  --font-sans: "Iowan Old Style", "Palatino Linotype", Palatino, Charter, "Liberation Serif", serif;
  --font-heading: var(--font-sans);
  --font-figures: var(--font-sans);
  --font-size: 17px;
  --radius: 6px;
  --background: var(--page);
  --foreground: var(--ink);
}

body { font-variant-numeric: lining-nums; }

.page { max-width: 72rem; margin-inline: auto; padding: 0 clamp(0.75rem, 3vw, 2rem) 3rem; }

.masthead {
  display: flex;
  align-items: center;
  gap: 0.25rem;
  padding-block: 0.7rem;
  margin-bottom: 1.25rem;
  border-bottom: 3px double var(--ink);
}

.masthead h1 { margin: 0 auto 0 0; font-size: clamp(1.1rem, 4vw, 1.6rem); letter-spacing: 0; }
.masthead em { color: var(--red); }

.eyebrow {
  font-size: 0.78rem;
  letter-spacing: 0.12em;
  text-transform: uppercase;
  color: var(--faded);
}

/* A clue in the middle of a sentence. */
.quoted {
  padding: 0 0.3em;
  border-radius: 4px;
  background: var(--blue-wash);
  color: var(--blue);
  font-weight: 700;
  white-space: nowrap;
}

.is-absurd .quoted { background: var(--red-wash); color: var(--red); }

h3 { margin: 0 0 0.5rem; font-size: 1.05rem; }

/* A remark at the far end of a heading. */
h3:has(.aside) { display: flex; align-items: baseline; }

.aside {
  margin-left: auto;
  font-size: 0.9rem;
  font-weight: 400;
  font-style: italic;
  color: var(--faded);
}

/* A screen that has no puzzle on it. */
.interlude {
  display: grid;
  justify-items: center;
  gap: 1rem;
  padding-block: 18vh;
  text-align: center;
}

/* A screen's heading takes the focus as it appears, which also scrolls back to the top. */
h2[tabindex] { outline: none; scroll-margin-top: 100vh; }

@media print {
  button, .button { display: none; }
}
