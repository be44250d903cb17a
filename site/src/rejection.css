.rejection {
  display: grid;
  place-content: center start;
  justify-items: start;
  padding: 1rem 1.5rem;
  border-left: 5px solid var(--blue);
  background: var(--sheet);
}

.rejection h3 { font-size: 1.4rem; color: var(--blue); }
.rejection p { margin: 0 0 1rem; }
