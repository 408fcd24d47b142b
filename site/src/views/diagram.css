.diagram {
  position: relative;
  width: calc(var(--ems-across) * 1em);
  height: calc(var(--ems-down) * 1em);
  margin-inline: auto;
  font-size: calc(var(--scale) * 1rem);
}

.arrows {
  position: absolute;
  inset: 0;
  width: 100%;
  height: 100%;
  overflow: visible;
  fill: currentColor;
  pointer-events: none;
}

.shaft {
  fill: none;
  stroke: currentColor;
  stroke-width: 4;
}

.dry { color: var(--buoy); }
.dry .shaft { stroke-dasharray: 7 5; }

/* As in shape.css, these are for a browser that darkens the page regardless. */
@supports (color: light-dark(red, red)) {
  .arrows { color: light-dark(var(--ink), var(--paper)); }
  .dry { color: light-dark(var(--buoy), var(--buoy-tint)); }
}

.band {
  overflow: hidden;
  border: 3px solid var(--buoy);
  border-radius: 0.75em;
  background: repeating-linear-gradient(135deg, var(--buoy-tint) 0 0.75em, var(--paper) 0 1.5em);
}

.band h2 {
  display: flex;
  align-items: center;
  gap: 0.4em;
  margin: 0;
  padding: 0.3em 0.6em;
  background: var(--buoy);
  color: var(--paper);
  font-size: 1em;
  line-height: 1.3;
  white-space: nowrap;
}

/* These are stop_width and row_height in layout.stet. */
.spot {
  position: absolute;
  width: 10em;
  height: 4.5em;
}

/* What gets the focus is kept clear of the masthead and the dock. */
.spot :global(button) { scroll-margin-block: 9rem; }

.handovers { display: none; font-size: 0.95rem; }

@media screen {
  .printout { display: none; }
}

/* Paper can't scroll, so the diagram shrinks to its width. It also shrinks to fit on one sheet
   below the masthead, but only while its type stays over 6 points. Past that, the list is printed.

   Only CSS knows the paper's size, and a query can't use a var. But it can use its container's em,
   so that's set to the container's width plus however far the diagram would run over the sheet. */
@media print {
  .paper:has(+ .printout) { display: none; }

  .paper {
    --least-type: 0.55rem;
    --room-across: calc(100vw - 2rem);
    --room-down: calc(100vh - 14rem);
    container-type: inline-size;
    width: var(--room-across);
    margin-inline: auto;
    font-size: calc(var(--room-across) + var(--ems-down) * var(--least-type) - var(--room-down));
  }

  .diagram {
    --fits-across: calc(var(--room-across) / var(--ems-across));
    --fits-down: calc(var(--room-down) / var(--ems-down));
    font-size: min(var(--fits-across), clamp(var(--least-type), var(--fits-down), 1rem));
  }

  @container (width < 1em) {
    .diagram:has(+ .handovers) { display: none; }
    .handovers { display: block; }
  }
}

@media screen and (prefers-reduced-motion: no-preference) {
  .spot { transition: left 0.35s, top 0.35s; }
  path { transition: d 0.35s; }
}
