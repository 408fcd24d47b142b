.handovers { display: none; font-size: 0.95rem; }

@media screen {
  .printout { display: none; }
}

/* Paper can't scroll, so the diagram shrinks to its width. It also shrinks to fit on one sheet
   below the masthead, but only while its type stays over 6 points. Past that, the list is printed.

   Only CSS knows the paper's size, and a query can't use a var. But it can use its container's em,
   so that's set to the container's width plus however far the diagram would run over the sheet. */
@media print {
  .paper:has(+ .printout) { display: none; }

  .paper {
    --least-type: 0.55rem;
    --room-across: calc(100vw - 2rem);
    --room-down: calc(100vh - 14rem);
    container-type: inline-size;
    width: var(--room-across);
    margin-inline: auto;
    font-size: calc(var(--room-across) + var(--ems-down) * var(--least-type) - var(--room-down));
  }

  .paper :global(.diagram) {
    --fits-across: calc(var(--room-across) / var(--ems-across));
    --fits-down: calc(var(--room-down) / var(--ems-down));
    font-size: min(var(--fits-across), clamp(var(--least-type), var(--fits-down), 1rem));
  }

  @container (width < 1em) {
    .printout :global(.diagram) { display: none; }
    .handovers { display: block; }
  }
}
