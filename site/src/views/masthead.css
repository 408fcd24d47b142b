header {
  grid-area: masthead;
  display: grid;
  grid-template: "title settings" "issue issue" "tally tally" / minmax(0, 1fr) auto;
  align-items: center;
  gap: 0.6rem 1rem;
  padding: 0.6rem 0.75rem;
  border-bottom: var(--line);
  background: var(--sand);
}

.title { grid-area: title; display: flex; align-items: center; gap: 0.75rem; }
.title h1 { margin: 0; font-size: 1.5rem; line-height: 1.1; }
.title p { margin: 0; font-size: 0.95rem; font-weight: 600; }

.settings { grid-area: settings; }

.issue { grid-area: issue; display: flex; gap: 0.4rem; }
.issue select { flex: 1; min-width: 0; }

.tally {
  grid-area: tally;
  display: flex;
  flex-wrap: wrap;
  justify-content: center;
  gap: 0.2rem 1rem;
  margin: 0;
}

/* The captions wrap first, and then the totals do, so that none is ever cut. */
.tally div {
  position: relative;
  flex: 1 0 min-content;
  max-width: max-content;
  display: flex;
  flex-direction: column-reverse;
  justify-content: flex-end;
  padding: 0.15rem 0.3rem;
  border-radius: 0.4rem;
  text-align: center;
}

.tally dt { color: inherit; font-size: 0.9rem; font-weight: 700; line-height: 1.15; }
.tally dd { margin: 0; font-size: 1.85rem; font-weight: 800; line-height: 1.1; }
.tally .alarm { background: var(--buoy); color: var(--paper); }
.tally .slips { padding-left: 0.8rem; border-left: 2px solid; border-radius: 0; }

.tally div::before {
  position: absolute;
  top: 0.3rem;
  left: -1rem;
  width: 1rem;
  color: var(--ink);
  font-size: 1.2rem;
  font-weight: 800;
}

.after-equals::before { content: "="; }
.after-plus::before { content: "+"; }

/* These widths are in ems, so that larger type gets the arrangement of a narrower window. */
@media (width < 22em) {
  .title img { display: none; }
  .title h1 { font-size: 1.25rem; }

  .tally .slips {
    flex-basis: 100%;
    flex-direction: row-reverse;
    justify-content: center;
    align-items: baseline;
    gap: 0.4rem;
    max-width: none;
    padding: 0;
    border: 0;
  }
}

@media (min-width: 47.5em) {
  header {
    grid-template: "title issue settings" "tally tally tally" / 1fr 21rem auto;
    padding-inline: 1.25rem;
  }
}

@media (min-width: 78.75em) {
  header {
    position: sticky;
    top: 0;
    z-index: 2;
    grid-template: "title issue tally settings" / auto 21rem 1fr auto;
    column-gap: 1.75rem;
    height: var(--masthead-height);
  }
}

@media print {
  header { position: static; }
  .settings, .issue button { display: none; }
}
