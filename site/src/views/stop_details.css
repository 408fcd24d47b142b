.details {
  display: grid;
  grid-template-columns: minmax(0, 1fr);
  gap: 0.75rem;
  line-height: 1.3;
  overflow-wrap: anywhere;
}

h2 { margin: 0.1rem 0; padding-right: 3rem; outline: none; font-size: 1.6rem; }
h3 { margin: 0; font-family: inherit; font-size: 1.1rem; font-weight: 800; }
p { margin: 0; }
a { color: inherit; font-weight: 700; }

.kind { display: flex; align-items: center; gap: 0.35rem; font-weight: 700; }

.pickup, .drops, .cut-off, .idle, .absence {
  padding: 0.6rem 0.75rem;
  border: 2px solid var(--ink);
  border-radius: var(--radius);
  background: var(--paper);
}

.cut-off { border: 0; background: var(--buoy); color: var(--paper); font-weight: 700; }
.idle { border-style: dashed; font-weight: 700; }

.pile, .singles { display: flex; flex-wrap: wrap; gap: 0.4rem 3px; }
.pile { margin-block: 0.45rem; }
.pile span { height: 2.1rem; }

.bundle {
  display: grid;
  place-items: center;
  width: 2.3rem;
  margin-right: 0.2rem;
  border: 2px solid var(--ink);
  border-radius: 4px;
  background: var(--sea);
  box-shadow: 2px 2px 0 var(--ink);
  font-weight: 800;
}

.loose { width: 4px; border-radius: 2px; background: var(--ink); }
.fifth { margin-right: 0.35rem; }

ul { margin: 0; padding: 0; list-style: none; }
li { margin: 0.35rem 0 0; padding-top: 0.35rem; border-top: 1px solid; }
li b { display: block; }

.absence, .for-good { display: grid; grid-template-columns: minmax(0, 1fr); gap: 0.4rem; }
.for-good { margin-top: 0.35rem; font-weight: 800; }
.absence label { gap: 0.2rem; font-size: 1rem; font-weight: 700; }

.actions { display: grid; gap: 0.4rem; }
.actions button { justify-content: start; gap: 0.6rem; height: auto; text-align: start; white-space: normal; }
.actions .remove { border-color: var(--buoy); color: var(--buoy); }
.actions .remove:hover { background: var(--buoy); color: var(--paper); }
