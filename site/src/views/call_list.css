.calls {
  display: grid;
  grid-template-columns: minmax(0, 1fr);
  gap: 0.8rem;
  outline: none;
  overflow-wrap: anywhere;
}

/* The padding keeps it clear of the sheet's Close button. */
h2 { margin: 0; padding: 0.4rem 3rem 0.4rem 0; outline: none; font-size: 1.6rem; line-height: 1.95rem; }
p { margin: 0; }

img {
  justify-self: center;
  width: min(100%, 24rem);
  height: auto;
  border: var(--line);
  border-radius: var(--radius);
}

.ticked {
  display: flex;
  align-items: center;
  justify-content: space-between;
  gap: 0.5rem;
  font-weight: 700;
  line-height: 1.2;
}

.call {
  overflow: hidden;
  border: var(--line);
  border-radius: var(--radius);
  background: var(--paper);
}

.call header {
  padding: 0.5rem 0.75rem;
  background: var(--oilskin);
  font-weight: 700;
  line-height: 1.3;
}

h3 {
  display: flex;
  align-items: center;
  gap: 0.4rem;
  margin: 0;
  font-family: inherit;
  font-size: 1.25rem;
  font-weight: 800;
}

ul { margin: 0; padding: 0 0.75rem; list-style: none; }
li { margin: 0; padding-block: 0.45rem; line-height: 1.3; }
li b { display: block; font-weight: 800; }
li small { display: block; font-size: 0.95rem; font-style: italic; }
li + li { border-top: 1px solid; }

footer { display: flex; flex-wrap: wrap; gap: 0.4rem; padding: 0.25rem 0.75rem 0.75rem; }
footer > * { flex: 1 1 auto; }
