# Reviews

## 2027-01-09, of 73ba6fb

All of this was tried on the built site, in Chromium 156.

### Bugs

**1. An arc that ends where it starts can become a whole circle.** SVG leaves such an arc out. The
page does too, unless the start was reached by a relative command with fractions.

- Paste `M.1 .1 h.2 A1 1 0 1 0 .3 .1 V2.1 H.1Z`. That's one rectangle, numbered +1, since .1 + .2 is
  .3. With `H.3` for `h.2`, the page agrees. But here it shows two regions, and region 1 is a disc
  numbered −1, eight times the rectangle's area. The Flattened export has the disc too. The only
  notice is that "thin regions may have come or gone".
- With the same data, the page says "The original is just the flattened path", and a click on the
  disc gives "The original's number is −1". It's 0, as the list's own `≠ 0`, the Original export and
  Chromium all say. README.md says that every number given for the original is true of it, and that
  nothing is marked if the original is just the flattened path. The disc has a red ring.
- Paste `M10000.1 0 h-10000 A5000 5000 0 1 0 .1 0 V5000 Z`. That's a triangle with nothing above
  y = 0. Here the original gets the circle too. The page says "0 regions differ", and **the Original
  export expects a wrong answer:** winding −1 and filled at 17.05, −4994.32, where it's 0. Its page
  says FAIL at that probe in Chromium.
- It happens with no scaling as well. `M100.1 100 h200.2 A50 50 0 1 0 300.3 100 V300 H100.1 Z` is one
  rectangle, and shows three regions.

**2. An arc with a tiny radius is drawn as a straight line, with no notice.** This is rare input,
though a browser engineer might write it.

- Paste `M100 300 A1e-10 1e-10 0 0 1 300 300Z`. SVG enlarges a radius that's too small, so it's a
  half disc, numbered +1. Chromium fills 200, 250, and with `1e-8` the page shows that half disc.
  README.md says that arcs become cubics. But the page shows a line and 0 regions, says "0 regions
  differ from the original", and exports only the outside's probe.

### For the owner to decide

README.md or a claim names each of these, so none is counted as a bug.

- **A reported point near an edge isn't tested,** though fill bugs are often there, and the ticket
  has no such exception. With the two squares of its case 1, Original refuses `201, 250`, a whole
  unit from an edge. Flattened writes `200.005, 250`, but its pages skip it and say PASS. The distance
  is in grid units, so in `M0 0 H6000 V4000 H0Z`, Original refuses `10, 2000`. The dialog says so.
- **The reported point moves when scaled data is edited.** In the icon of case 3, `12,4` is in the
  ring, at −1. After Reverse all, the same text is a place near the grid's corner, at 0, and the file
  still calls it `reported`. Nothing warns of that, and case 6 leads one to expect +1.
- **Rounding makes regions that pasted data doesn't have,** though SPEC.md says that overlapping edges
  never create one. `M0 0 L900 300 L0 900 Z M300 100 L600 200 L600 10 Z` gets a sliver, with a notice.
  `M0 0 C100 33 200 66 300 99 Z` is a straight line, and gets eight. Most are marked as differing.
- **A page can say PASS without testing anything that's filled.** Both pages for
  `M0 0 L480 479 L479 478 Z` ask only about the outside, as does the Original page for
  `M100 100 H300 V102 H100 Z`, whose Flattened page checks no paint inside. The PASS line counts the
  probes that were skipped or left out.
- **An Original page can fail only because a browser has 32-bit floats.** Chromium fails the circle
  `M300 100 a100 100 0 1 0 .00001 0z`, whose ends are the same such float. The answers are right by
  SVG, and the dialog gives no warning. README.md names this only for data about 0.01 across or less,
  where the five shapes that I tried passed.
- **Far-off data has no Original export.** That includes map coordinates, such as
  `M-122.42 37.77 l.01 0 0 .01 -.01 0z`. At x = 10¹², a reported point was placed 0.0001 off.
- **A reload can lose work.** One just after four quick arrow keys lost three of the moves. And if a
  damaged link is opened over a drawing, the address stays damaged, so a reload shows the first
  example. Back recovered that drawing.

### What else was tried, and held

- 611 random drawings: crowded grids, long edges that nearly overlap, tiny polygons, rectangles, and
  every path command at six scales. The count of regions and every Flattened winding number matched
  a separate model in exact fractions. 530 of them took a reported point, level with a corner, in
  line with an edge or beside one. Every exported HTML page passed, Flattened and Original.
- 30 texts for the reported point, including `NaN`, `1e999`, `-0`, brackets and the margin's limits.
- Six drawings of the largest size, with up to 27,965 regions. The slowest took 5 s to apply, and 2 s
  to export.
- Undo, Redo, Back, Forward and reloads among pastes, edits and links; links written by hand or cut
  short; Delete during a drag; typing a coordinate and then pressing another point; keys while the
  dialog is open; and the dialog at a phone's width.

Not tried: other browsers, touch, and the real testharness.js.

## 2027-01-09, of fc407be

A second review of the same code, so the bugs above still stand. It looked at what the first didn't:
what the board draws, editing, touch, and fitting data to the grid. All of it was tried on the built
site, in Chromium 156.

### Bugs

**3. Whole numbers that lie on the grid can be shrunk and rounded, which makes a phantom region.**
README.md says that data is moved and scaled only if it's off the grid or has fractions, and that
"pasted whole numbers keep their exact shape if it's no larger than the grid". The page does say what
it did.

- Paste `M185 60 A225 225 0 1 1 455 420 A225 225 0 1 1 185 60Z M230 150 L410 210 L230 330Z M290 170 L350 190 L350 130Z`.
  That's a circle from 95, 15 to 545, 465, around two triangles that share part of an edge. All of it
  is on the grid, so it should stay where it is, with three regions. But it's scaled by 0.864 and
  rounded, and has four. Region 2 is a sliver between the triangles, which SPEC.md rules out. It's
  marked `≠ 0`, and the Flattened export has a probe in it.
- Start the same circle at its left, as `M95 240 A225 225 0 1 1 545 240 A225 225 0 1 1 95 240Z`, and
  nothing is scaled, and there are three regions.
- `M10 10 Q20 0 30 10Z` has no fractions and is on the grid, but is enlarged 30 times.
  `M10 10 C15 0 25 0 30 10Z` stays as it is.

**4. After a canceled touch on the slider, the Flattened export isn't of the drawing on the board.**
This is rare. A phone cancels a touch when the system takes it over, as for a call. Here that was
done by the DevTools protocol's `touchCancel`, with a phone emulated.

- Paste `M100 300 Q250 0 400 300 Z M240 200 H260 V220 H240 Z`. Slide a finger on the Flattening slider
  from 16 to 1, and cancel the touch. The page should go back to 16, as a canceled drag on the board
  does, or else keep 1.
- It does half of each. The board stays at 1 edge per curve, with one region. But the address has 16,
  and the Flattened export has `"edgesPerCurve": 16` and three probes, with no warning. Undo is
  disabled, and the page goes on saying "The original is compared once the drag ends".

### For the owner to decide

- **"0 regions differ" can be said when the one region where the rules disagree has gone.** In
  `M0 0 H6400 V4800 H0Z M3000 2000 h4 v4 h-4Z`, the small square is +2, and is rounded away, with the
  usual notice. The page says "in 0 of 1" under Disagreement, and "0 regions differ from the original".
  The Original page says `PASS: 2 probes, 2 pixels` in a browser that ignores `evenodd`. README.md
  offers the reported point for such a region, but Original refuses `3002, 2002`, its very middle,
  and Flattened gives it +1.
- **Arrow keys can push pasted data out of Undo.** Each press is a step. After 201 of them, Undo stops
  short of the pasted text, and the page has it nowhere else.
- **A link that's written by hand is "damaged" if it ends in a small `z`,** as minified path data
  does. `#16_M100_100_h200_v200_z` is refused. With `Z`, or as `#pasted_16_…_end`, it opens.

### What else was tried, and held

- 200 random drawings, in all four pictures on the board, against a count by angles: the paint at
  about 120,000 places, 24,000 boundary strokes, the labels, the list, 1,200 rays and the sum of the
  areas. Reverse all gave the same probes each time, with their numbers negated.
- The original's number and mark at 1,172 probes of 150 curved drawings, against SVG's formulas. 119
  of those weren't clear, so no exported page would have asked about them.
- 1,500 three-edge slivers, down to about the thinnest that the grid allows. Each was found, and had
  a probe.
- 4,800 random clicks, drags, keys and slider moves, with keys in the middle of drags. Nothing
  panicked. After each 50, Undo to the start, Redo to the end and the link gave the right drawing.
- Emulated touch: drags, a canceled drag, a drag that becomes a pinch, drawing and double taps.
- Bad numbers in a point's x field, typing in the Examples menu, Copy link, Copy code on a 1.4 MB
  file, and links with `+`, `%` or a query.
- 36 odd originals, with huge coordinates, odd radii, and S or T after other commands. Chromium
  passed all but `M100 100 A1e12 1e12 0 0 1 500 100 V300Z`, where its own paint is wrong.
- Seven more drawings of about the largest size, with up to 35,278 regions. The slowest took 5 s.
  Sorting and scrolling that list worked.

Still not tried: other browsers, a real touch screen, and the real testharness.js.
