.subscribers { width: min(44rem, 100vw - 1rem); max-width: none; }

header { display: flex; flex-wrap: nowrap; align-items: start; justify-content: space-between; gap: 1rem; }
h2, p { margin: 0; }
p { font-size: 1rem; font-weight: 700; }

.tools { display: flex; flex-wrap: wrap; justify-content: space-between; gap: 0.5rem; }

.link { border: 0; color: var(--ink); text-decoration: underline; }

.tools > :global(*) { flex: 1 1 12rem; max-width: none; }

/* On a phone the table's own text would be too small for sunlight. */
.readers :global(td) { font-size: 1rem; font-weight: 700; }
.readers :global(td)::before { font-size: 0.9rem; }
