.kinds { display: flex; flex-wrap: wrap; gap: 0.4rem; }

.kinds button {
  flex: 1 1 auto;
  flex-direction: column;
  gap: 0.15rem;
  height: auto;
  padding: 0.5rem 0.3rem;
  font-size: 0.95rem;
}

.question { display: grid; grid-template-columns: 1fr 1fr; gap: 0.4rem; }
.question p { grid-column: span 2; margin: 0; font-size: 1rem; font-weight: 700; }
.question button { padding-inline: 0.3rem; }

.kinds [aria-pressed="true"], .question [aria-pressed="true"] {
  background: var(--ink);
  color: var(--paper);
}
