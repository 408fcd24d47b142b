.diagram {
  position: relative;
  width: calc(var(--ems-across) * 1em);
  height: calc(var(--ems-down) * 1em);
  margin-inline: auto;
  font-size: calc(var(--scale) * 1rem);
}

.arrows {
  position: absolute;
  inset: 0;
  width: 100%;
  height: 100%;
  overflow: visible;
  fill: currentColor;
  pointer-events: none;
}

.shaft {
  fill: none;
  stroke: currentColor;
  stroke-width: 4;
}

.dry { color: var(--buoy); }
.dry .shaft { stroke-dasharray: 7 5; }

/* As in shape.css, these are for a browser that darkens the page regardless. */
@supports (color: light-dark(red, red)) {
  .arrows { color: light-dark(var(--ink), var(--paper)); }
  .dry { color: light-dark(var(--buoy), var(--buoy-tint)); }
}

.band {
  overflow: hidden;
  border: 3px solid var(--buoy);
  border-radius: 0.75em;
  background: repeating-linear-gradient(135deg, var(--buoy-tint) 0 0.75em, var(--paper) 0 1.5em);
}

.band h2 {
  display: flex;
  align-items: center;
  gap: 0.4em;
  margin: 0;
  padding: 0.3em 0.6em;
  background: var(--buoy);
  color: var(--paper);
  font-size: 1em;
  line-height: 1.3;
  white-space: nowrap;
}

/* These are stop_width and row_height in layout.stet. */
.spot {
  position: absolute;
  width: 10em;
  height: 4.5em;
}

/* What gets the focus is kept clear of the masthead and the dock. */
.spot :global(button) { scroll-margin-block: 9rem; }

@media screen and (prefers-reduced-motion: no-preference) {
  .spot { transition: left 0.35s, top 0.35s; }
  path { transition: d 0.35s; }
}
