ol {
  display: grid;
  grid-template-columns: repeat(auto-fit, minmax(13rem, 1fr));
  gap: 1.5rem;
  margin: 0;
  padding: 0;
  list-style: none;
}

li { margin: 0; }
li :global(svg) { max-width: 14rem; }
p { margin: 0.6rem 0 0; line-height: 1.4; }

dl { margin: 1rem 0 0; padding-top: 1rem; border-top: 1px solid var(--hairline); }
@media (min-width: 50rem) {
  dl { display: flex; flex-wrap: wrap; gap: 0.5rem 1.5rem; justify-content: space-between; }
}

dl div { display: block; }
dt { font-style: italic; color: var(--faded); }
dd { display: flex; align-items: center; gap: 0.25rem; margin: 0; }
