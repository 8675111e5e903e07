@import "stet/look";

@palette { color: #27594f; gray: warm }

:root {
  --font-heading: "Iowan Old Style", "Palatino Linotype", Palatino, "Liberation Serif", serif;
  --radius: 6px;
  --desk: light-dark(#faf6ec, #1d1c19);
  --wall: light-dark(#ddd6c5, #2a302e);
  --sea: light-dark(#14609b, #7fbdf0);
  --alarm: light-dark(#b3201a, #ff9a8a);
}

.office {
  display: grid;
  grid-template: "masthead wall" auto "desk wall" minmax(0, 1fr) / 21rem minmax(0, 1fr);
  height: 100dvh;
  background: var(--desk);
}

.masthead { grid-area: masthead; padding: 1rem 1.25rem 0.75rem }
.masthead h1 { font-size: 1.75rem; font-style: italic; font-weight: 400 }

.masthead small, h2, h2 label {
  font: 600 0.75rem var(--font-sans);
  letter-spacing: 0.12em;
  text-transform: uppercase;
  color: var(--muted-foreground);
}

.desk { grid-area: desk; padding: 0 1.25rem 0.75rem; overflow-y: auto }

.wall {
  --muted-foreground: light-dark(#554f44, #c4c1b8);
  grid-area: wall;
  padding: 1rem 2rem;
  overflow-y: auto;
  background: radial-gradient(ellipse at 50% 0, #ffffff30, transparent 70%), var(--wall);
  box-shadow: inset 6px 0 10px -8px #0008;
}

.toolbar { display: flex; flex-wrap: wrap; gap: 0.5rem 1rem; justify-content: space-between; align-items: center }
.take-away { display: flex; gap: 0.25rem }

/* A slider, between its label and its reading. */
.dial { display: grid; grid-template-columns: 6rem 1fr 4rem; gap: 0.5rem; align-items: center; min-height: 2rem }
.dial input { width: 100%; min-width: 0 }
.dial .reading { text-align: end; color: var(--muted-foreground); font-variant-numeric: tabular-nums }

.hint { margin-top: 0.5rem; text-align: center; color: var(--muted-foreground) }

/* On a phone the wall comes first, and the buttons on it are just icons. */
@media screen and (width < 52rem) {
  .office { grid-template: "masthead" "wall" "desk" / minmax(0, 1fr); height: auto }
  .wall { padding: 0.25rem 0.75rem 0.5rem; overflow: visible; box-shadow: 0 2px 6px #0003 }
  .desk { overflow: visible }
  .toolbar { column-gap: 0 }
  .take-away { gap: 0 }
  .take-away button { padding-inline: 0.5rem }
  .take-away span { position: absolute; width: 1px; height: 1px; overflow: hidden; clip-path: inset(50%) }
  .dial { min-height: 2.5rem }
}

/* If there's room, the plan stays in sight while the sliders scroll under it. */
@media screen and (width < 52rem) and (aspect-ratio < 3 / 4) {
  .wall:has(.gallery) { position: sticky; top: 0; z-index: 1 }
  .desk :is(input, button) { scroll-margin-top: calc(67vw + 10rem) }
}

@page { size: landscape; margin: 10mm }

/* This fits both A3 and Tabloid. A printer would shrink a page that's larger than its paper. */
@page large { size: 420mm 279mm }

@media print {
  :root, body { background: none }
  * { outline: none !important }
  .masthead, .desk, .toolbar, .toasts { display: none }
  .office, .wall { display: block; height: auto; padding: 0; overflow: visible; background: none; box-shadow: none }
  body:has(.paper-large) { page: large }
}
