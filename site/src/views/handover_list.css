ul { margin: 0; padding: 0; list-style: none; }

li {
  display: grid;
  grid-template-columns: minmax(0, 6fr) minmax(0, 6fr) minmax(0, 7fr);
  gap: 0.75rem;
  margin: 0;
  padding-block: 0.4rem;
  border-bottom: 1px solid;
  break-inside: avoid;
  overflow-wrap: anywhere;
}

p { margin: 0; }
b { margin-right: 0.2em; font-weight: 800; }

strong {
  display: inline-block;
  padding-inline: 0.4em;
  border: 2px solid var(--ink);
  border-radius: 1em;
  background: var(--oilskin);
  color: var(--ink);
  line-height: 1.2;
}

.source { padding-inline: 0.5rem; background: var(--ink); color: var(--paper); }
.dry { border-color: var(--buoy); background: var(--buoy); color: var(--paper); }
.unusual { background: var(--ink); color: var(--paper); }
