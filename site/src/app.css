.page {
  display: grid;
  grid-template: "masthead" auto "map" 1fr "dock" auto / minmax(0, 1fr);
  min-height: 100dvh;
}

main {
  grid-area: map;
  overflow-x: auto;
  padding: 1.1rem 0.5rem 0;
}
