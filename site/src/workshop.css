.workshop { display: grid; gap: 1.25rem; align-items: center; padding-top: 1rem }

@media (width >= 75rem) {
  .workshop { grid-template-columns: minmax(0, 1fr) 22rem }
}

.bench {
  display: grid;
  grid-template-columns: repeat(auto-fit, minmax(min(19rem, 100%), 1fr));
  gap: 1rem 2.5rem;
  padding: 1rem 1.25rem;
  border-radius: var(--radius);
  background: var(--desk);
}

h2 { margin-bottom: 0.375rem }
ol { margin: 0; padding-inline-start: 1.25rem }
.stiffness:not(:empty), .bill, .real-length, .part-count { margin-top: 0.375rem }

.print-on { display: grid; grid-template-columns: 6rem minmax(0, 1fr); gap: 0.5rem; align-items: center; margin-block: 0.25rem }
.print-on .segmented { width: 100% }
.print-on button { flex: auto; padding-inline: 0.25rem }

.sheets {
  grid-column: 1 / -1;
  display: grid;
  grid-template-columns: repeat(auto-fill, minmax(min(26rem, 100%), 1fr));
  gap: 1.25rem;
}

/* This is the white paper behind one sheet. Forced colors would change it, but not the inks on it. */
.paper { padding: 3.5%; background: white; forced-color-adjust: none; box-shadow: 0 2px 8px #0003 }
.paper :global(svg), .front-page :global(svg) { display: block; width: 100%; height: auto }

/* The screen has the steps on the bench already. */
.front-page { display: none }

/* These widths are those of the table in paper.stet, so a unit of a drawing is one millimeter. */
@media print {
  .workshop, .sheets { display: block; padding: 0 }
  .bench, .workshop :global(.stack-picture) { display: none }
  .paper { padding: 0; box-shadow: none; break-inside: avoid }
  .paper + .paper { break-before: page }
  .front-page { display: block; break-after: page }
  .paper-small :global(svg) { width: 258mm }
  .paper-large :global(svg) { width: 398mm }
}
