.shape {
  position: absolute;
  inset: 0;
  isolation: isolate;
  display: flex;
  flex-direction: column;
  align-items: center;
  justify-content: center;
  gap: 0.1em;
  padding: 0.1em 0.8em 0;
  border: 0;
  background: none;
  font-size: 1em;
  line-height: 1.1;
  text-align: center;
}

.outline {
  position: absolute;
  inset: 0;
  z-index: -1;
  width: 100%;
  height: 100%;
  overflow: visible;
  fill: var(--fill);
  stroke: var(--ink);
  stroke-width: 3.5;
  stroke-linejoin: round;
}

/* A browser that darkens the page regardless turns its words white, but doesn't recolor an SVG. */
@supports (color: light-dark(red, red)) {
  .outline { fill: light-dark(var(--fill), var(--ink)); stroke: light-dark(var(--ink), var(--paper)); }
}

.shape:hover .outline { stroke-width: 6; }

.role-source { --fill: var(--ink); color: var(--paper); }
.role-carrier { --fill: var(--sea); }
.role-round { --fill: var(--land); }

.shape.offered .outline, .shape.open .outline { stroke: var(--signal); stroke-width: 8; }
.shape.offered:hover .outline { stroke-width: 11; }

.ruled-out { --fill: var(--paper); color: var(--ink); }
.shape.ruled-out .outline { stroke-width: 2; }

strong {
  display: -webkit-box;
  -webkit-box-orient: vertical;
  -webkit-line-clamp: 2;
  overflow: hidden;
  overflow-wrap: anywhere;
  font-size: 1.25em;
  font-weight: 800;
  line-height: 1.15;
  white-space: normal;
}

strong.long { font-size: 1em; line-height: 1.1; }

.person {
  display: flex;
  align-items: center;
  gap: 0.3em;
  max-width: 90%;
  font-weight: 600;
}

.person span {
  overflow-x: clip;
  min-width: 0;
  text-overflow: ellipsis;
  white-space: nowrap;
}

.flag {
  position: absolute;
  top: -1em;
  right: -0.3em;
  display: flex;
  align-items: center;
  gap: 0.2em;
  padding: 0.1em 0.5em;
  border: 2px solid var(--ink);
  border-radius: 1em;
  background: var(--oilskin);
  color: var(--ink);
  font-size: 0.95em;
  font-weight: 800;
}
