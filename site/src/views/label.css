/* The offset and the width are label_reach and label_width in layout.stet. */
.label {
  position: absolute;
  left: -8.375em;
  width: 7em;
  height: 100%;
  display: grid;
  place-content: center;
  gap: 0;
  padding: 0;
  border: 2px solid var(--ink);
  border-radius: 0.4em;
  background: var(--paper);
  font-size: 1em;
  font-weight: 700;
  line-height: 1.05;
  text-align: center;
  white-space: nowrap;
}

button:where(.label):hover {
  box-shadow: 0 0 0 2px var(--ink);
}

.changed {
  box-shadow: 0 0 0 3px var(--ink);
  background: var(--oilskin);
}

/* It sits on top of the label, and stands tab_height in layout.stet above it. */
.unusual {
  position: absolute;
  bottom: calc(100% - 0.15em);
  left: -7.625em;
  width: 5.5em;
  border-radius: 0.4em 0.4em 0 0;
  background: var(--ink);
  color: var(--paper);
  font-weight: 800;
  line-height: 1.15;
  text-align: center;
  pointer-events: none;
}

/* With no arrow to lead the eye, it has to stand right beside its shape. */
.idle {
  left: -7.25em;
  border-style: dashed;
}

.loose-end {
  border-color: var(--buoy);
  background: var(--buoy);
  color: var(--paper);
}

.loose-end::after {
  content: "";
  position: absolute;
  top: calc(50% - 0.8em);
  left: 100%;
  border: 0.8em solid transparent;
  border-right: 0;
  border-left: 1.2em solid var(--buoy);
}

.label[aria-pressed="true"] {
  background: var(--ink);
  color: var(--paper);
  box-shadow: 0 0 0 0.3em var(--signal);
}

b {
  font-size: 1.35em;
  font-weight: 800;
}

small {
  margin-top: 0.1em;
  color: inherit;
  font-size: 0.95em;
}
