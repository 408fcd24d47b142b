.kinds { display: flex; flex-wrap: wrap; gap: 0.4rem; }

.kinds button {
  flex: 1 1 auto;
  flex-direction: column;
  gap: 0.15rem;
  height: auto;
  padding: 0.5rem 0.3rem;
  font-size: 0.95rem;
}

.kinds [aria-pressed="true"] {
  background: var(--ink);
  color: var(--paper);
}
