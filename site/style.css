@import "stet/look";

@palette { color: #6a4bc4; gray: warm; buttons: ink }

:root {
  --font-heading: "Iowan Old Style", "Palatino Linotype", Palatino, Georgia, serif;
  --paper: light-dark(#fffdf9, #1b1a1f);
  --desk: light-dark(#f3f0ea, #121114);
  --ink: light-dark(#23202b, #eeeae2);
  --disputed-ink: light-dark(#c2187a, #ff8ccb);
  --differs-ink: light-dark(#d01818, #ff7a6e);
}

/* The colors of a region. Warm is clockwise, and cool is counterclockwise. */
.bare { --paint: transparent }
.plus_1 { --paint: light-dark(#ffe7a8, #5a4517) }
.plus_2 { --paint: light-dark(#ffbd70, #8a5018) }
.plus_3 { --paint: light-dark(#fb8f66, #a8452c) }
.plus_4 { --paint: light-dark(#f06c78, #b32f4c) }
.minus_1 { --paint: light-dark(#c4ebee, #17464d) }
.minus_2 { --paint: light-dark(#8ccbf0, #1c5a8c) }
.minus_3 { --paint: light-dark(#83a6f5, #3a55b8) }
.minus_4 { --paint: light-dark(#9a8cf2, #5d45c4) }
.filled { --paint: light-dark(#a9dcc0, #23604a) }
.agreed { --paint: light-dark(#e4e0d8, #38363d) }
.disputed { --paint: light-dark(#ffd3ea, #5c1c42) }

/* The pens for a border. */
.edge { --line: var(--ink); --line-width: 1.4 }
.boundary { --line: var(--ink); --line-width: 2.6 }
.canceled, .interior { --line: light-dark(#77727f, #9a96a3); --line-width: 1.1 }
.even_odd_only { --line: var(--disputed-ink); --line-width: 2.6 }
.nonzero_only { --line: light-dark(#1565d8, #6db3ff); --line-width: 2.6 }

.app { display: grid; grid-template: auto minmax(0, 1fr) / minmax(0, 1fr); height: 100dvh }
.app > main { display: grid; grid-template: minmax(0, 1fr) / 10.5rem minmax(0, 1fr) 24rem }

.stage { container-type: inline-size; display: flex; flex-direction: column; padding: 0; background: var(--desk) }
.frame { position: relative; flex: 1; min-height: 0 }

/* In a narrower window the lenses go along the top, and then the sidebar goes underneath. */
@media (width < 70rem) {
  .app > main { grid-template: auto minmax(0, 1fr) / minmax(0, 1fr) 24rem }
  .app > main > aside { grid-area: 1 / 2 / 3 }
}

@media (width < 54rem), (height < 32rem) {
  .app { height: auto }
  .app > main { display: block }
  .frame { flex: none; width: 100%; max-height: 75dvh; aspect-ratio: 1 / 0.96 }
}
