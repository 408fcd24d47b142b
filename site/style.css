@import "stet/look";

@palette { color: #0a3d66; buttons: ink }

/* Sunlight washes out grays, tints and thin lines. So all text is ink on a pale ground or white on
   a dark one, and no meaning rests on a color alone. */
:root {
  --ink: #0a1c2e;
  --paper: #fff;
  --sea: #d5ecfa;
  --land: #dcefcf;
  --sand: #faf3e1;
  --oilskin: #ffd83d;
  --signal: #0b57d0;
  --buoy: #9c1500;
  --buoy-tint: #ffe9e3;
  --line: 3px solid var(--ink);
  --masthead-height: 5rem;
  --radius: 10px;
  --font-size: 1.0625rem;
  --font-heading: Georgia, "Liberation Serif", serif;
}

/* With "only", a browser that darkens pages leaves this one alone. */
:root, .light {
  color-scheme: only light;
}

body {
  --foreground: var(--ink);
  --muted-foreground: var(--ink);
  --border: var(--ink);
  --input: var(--ink);
  background: var(--paper);
  color: var(--ink);
  font-weight: 500;
}

h1, h2 {
  font-weight: 700;
}

button, .button, input, select {
  min-height: 2.75rem;
  border: 2px solid var(--ink);
  box-shadow: none;
  font-size: 1rem;
  font-weight: 700;
  touch-action: manipulation;
}

button:disabled {
  border-style: dashed;
  background: none;
  color: var(--ink);
  opacity: 0.75;
}

button.danger {
  background: var(--buoy);
  color: var(--paper);
}

[role="menu"] button {
  border: 0;
}

::placeholder {
  font-style: italic;
  font-weight: 400;
}

.problem {
  color: var(--buoy);
  font-weight: 700;
}

button.icon {
  min-width: 2.75rem;
}

:focus-visible {
  outline: 4px solid var(--signal);
  outline-offset: 2px;
}

/* A dialog would be printed over the map. */
@media print {
  dialog { display: none !important; }
}
