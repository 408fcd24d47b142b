.diagram {
  position: relative;
  margin-inline: auto;
}

.arrows {
  position: absolute;
  inset: 0;
  width: 100%;
  height: 100%;
  overflow: visible;
  fill: currentColor;
  pointer-events: none;
}

.shaft {
  fill: none;
  stroke: currentColor;
  stroke-width: 4;
}

/* These are stop_width and row_height in layout.stet. */
.spot {
  position: absolute;
  width: 10em;
  height: 4.5em;
}

@media (prefers-reduced-motion: no-preference) {
  .spot { transition: left 0.35s, top 0.35s; }
  path { transition: d 0.35s; }
}
