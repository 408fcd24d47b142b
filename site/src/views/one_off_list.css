/* It stays put while a wide diagram is scrolled sideways. */
.one-offs {
  position: sticky;
  left: 0;
  margin-bottom: 1.25rem;
  padding-inline: clamp(0rem, 2vw - 0.5rem, 0.75rem);
}

h2 { margin: 0 0 0.3rem; font-size: 1.2rem; }

ul {
  display: grid;
  grid-template-columns: repeat(auto-fill, minmax(min(24rem, 100%), 1fr));
  gap: 0.4rem;
  margin: 0;
  padding: 0;
  list-style: none;
}

li {
  display: flex;
  align-items: center;
  justify-content: space-between;
  gap: 0.5rem;
  margin: 0;
  padding: 0.3rem 0.3rem 0.3rem 0.6rem;
  border: 2px solid var(--ink);
  border-radius: var(--radius);
  background: var(--sand);
}

p { margin: 0; font-weight: 700; line-height: 1.2; overflow-wrap: anywhere; }
b { color: var(--buoy); font-weight: 800; }
button { flex: none; padding-inline: 0.6rem; }

.broken { border-color: var(--buoy); background: var(--paper); }

/* On paper the map's own marks say what's unusual, and it needs the whole sheet. */
@media print {
  .one-offs { display: none; }
}
