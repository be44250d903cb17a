.leaflet { width: min(52rem, 100vw - 1rem); max-width: none; background: var(--page); }
header { display: flex; align-items: center; justify-content: space-between; }
h2 { margin: 0; font-size: 1.5rem; }
