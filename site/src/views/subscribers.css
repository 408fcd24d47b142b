.subscribers { width: min(44rem, 100vw - 1rem); max-width: none; }

header { display: flex; align-items: start; justify-content: space-between; gap: 1rem; }
h2, p { margin: 0; }
p { font-size: 1rem; font-weight: 700; }

.tools { display: flex; flex-wrap: wrap; justify-content: space-between; gap: 0.5rem; }

.link { border: 0; color: var(--ink); text-decoration: underline; }
