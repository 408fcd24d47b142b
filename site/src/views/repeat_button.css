/* It lines up with the list of one-offs, and stays put as that does. */
.repeat {
  position: sticky;
  left: 0;
  margin-bottom: 1.25rem;
  padding-inline: clamp(0rem, 2vw - 0.5rem, 0.75rem);
}

button { background: var(--sea); }

@media print {
  .repeat { display: none; }
}
