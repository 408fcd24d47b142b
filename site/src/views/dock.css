.dock {
  grid-area: dock;
  position: sticky;
  bottom: 0;
  z-index: 2;
  display: flex;
  flex-wrap: wrap;
  align-items: center;
  gap: 0.5rem 1rem;
  padding: 0.6rem clamp(0.6rem, 2vw, 1.25rem);
  border-top: var(--line);
  background: var(--sand);
}

.asking { background: var(--sea); }

.prompt {
  flex: 100 1 17rem;
  margin: 0;
  font-weight: 700;
  line-height: 1.25;
}

.asking .prompt { font-size: 1.2rem; }

/* The offer stays beside the words that it's about, so that Undo doesn't move from under her thumb. */
.prompt:has(+ .other-scope) { flex-basis: 10rem; }
.other-scope { flex: none; padding-inline: 0.6rem; background: var(--sea); }

.refusal {
  flex: 1 1 100%;
  display: flex;
  align-items: center;
  gap: 0.6rem;
  margin: 0;
  padding: 0.6rem 0.8rem;
  border-radius: var(--radius);
  background: var(--buoy);
  color: var(--paper);
  font-weight: 700;
  line-height: 1.25;
}

.buttons {
  flex: 1 1 auto;
  display: flex;
  flex-wrap: wrap;
  gap: 0.4rem;
}

.buttons button:not(.icon) {
  flex: 1 1 auto;
  padding-inline: 0.6rem;
}

.due { background: var(--oilskin); }

@media print {
  .dock { display: none; }
}
