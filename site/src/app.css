.page {
  display: grid;
  grid-template: "masthead masthead" auto "map panel" 1fr "dock panel" auto / minmax(0, 1fr) auto;
  min-height: 100dvh;
}

main {
  grid-area: map;
  overflow-x: auto;
  padding: 1.1rem 0.5rem 0;
}

@media print {
  .page { display: block; print-color-adjust: exact; }
  main { overflow: visible; }
}
