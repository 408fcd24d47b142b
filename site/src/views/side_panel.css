/* The width is panel_width in state/screen.stet. */
aside {
  grid-area: panel;
  position: sticky;
  top: 0;
  width: 20.625rem;
  height: 100%;
  max-height: 100dvh;
  overflow-y: auto;
  padding: 1rem;
  border-left: var(--line);
  outline: none;
  background: var(--sand);
}

@media (min-width: 78.75em) {
  aside {
    top: var(--masthead-height);
    max-height: calc(100dvh - var(--masthead-height));
  }
}

.sheet { background: var(--sand); }

/* It has no height, so the button floats in the corner however far the panel is scrolled. */
.corner {
  position: sticky;
  top: 0;
  z-index: 1;
  height: 0;
  text-align: end;
}

@media print {
  aside { display: none; }
}
