# Inside a Tangled Path

This is a web page for someone who's chasing a fill bug, and needs to know what a self-crossing path
should look like. It finds each region of the path, shows which ones should be painted, and exports
a test that any browser can run.

A region's *winding number* is how many times the path goes around it, where clockwise counts +1 and
counterclockwise −1. The *nonzero* rule fills a region whose number isn't 0, and the *even-odd* rule
fills one whose number is odd, so they disagree at ±2, ±4 and so on.

## From a path to a test

The page is written in Stet, whose pages are experimental, and it has only been tried in Chromium.
You need Stet, and Node 22.15 or later. Run this, and open http://127.0.0.1:8080:

    stet run --watch

1. Choose **Paths**, replace the text under **Path data** with these two squares, and press **Apply**.

       M100 100 H400 V400 H100 Z M200 200 H300 V300 H200 Z

2. Look at the *board*, which is the large picture. The frame is +1 and the inner square is +2, so
   only nonzero fills the inner one.
3. Press **Export test**. The test has three *probes*, which are points whose right answers it knows:
   one in each region, and one outside.
4. If a bug report names a point, type it under **Reported point**, and it becomes one more probe.
   Try `210.5 290.5`.
5. Choose **HTML page**, press **Download**, and open that file in the browser that you want to test.
   It asks `isPointInPath` about each probe, checks what `fill()` paints there, and says:

       PASS: 4 probes, 4 pixels

That tests the *flattened* path, which is what the page analyzes: the drawing on a grid of whole
numbers, with its curves made into straight edges. To test a browser's own curves, choose
**Original** in the dialog. The *original* is the path data before any rounding or flattening. Its
test has only the probes that are *clear*, which means that the original stays more than 1.25 grid
units from them.

`stet release` writes the site to site/dist, for any host of static files.

## What's proved, and what's only tested

The answers for the flattened path are proved. Its winding numbers are exact, and reversing every
path negates them all. Overlapping edges and touching corners make no phantom region, and no probe is
on an edge. A Flattened test has the right answer at each probe, and checks paint only at pixels that
no edge touches.

What comes before and after that is only tested. That includes reading path data, fitting it to the
grid and editing it, and also what the page draws and says and the text of the exported files. The
original's winding numbers are found in floats, so they're only tested too.

The proofs say that an answer is right if one is given. That the code always gives one, and doesn't
panic, is only tested. [The checks in detail](#the-checks-in-detail) has the exact extent of each.

## The fine print

### The board

- You can drag points, handles and curves, draw new paths, or start from an example. The **?** button
  lists the keys.
- The four live pictures show the winding numbers, each rule's fill and boundary, and their
  disagreement. A click on one puts it on the board.
- A click on a region shows the ray that its number is counted along. Under the list of regions, the
  page says whether your browser's `isPointInPath` agrees, about the flattened path and the original.
- The grid runs from 0,0 to 640,480, with y downward. Clockwise means as it's seen on the screen.
- Every path is closed. A curve becomes 1 to 32 edges, whose ends are rounded to the grid. Crossings
  aren't rounded, and are kept as exact fractions.
- A region is a connected area that no edge of the flattened path runs through. So two squares that
  share an edge are two regions, though that edge is no boundary, and a sliver is a region however
  thin it is.
- A drawing has at most 200 points. A wild scribble of that size takes seconds for each change.
- Undo goes back 200 steps, and not past a reload.

### Reading path data

- Quadratics and arcs become cubics.
- An arc that ends where it starts is left out, as in SVG. That goes by the numbers as written, which
  are added up in decimal, so .1 + .2 is .3. Ends that are less than 10⁻³⁰⁰ apart count as one.
- A radius of 0 makes a line, and any other that's too short grows, as in SVG. Data is refused, with
  the reason, if a radius is under about 10⁻³⁰⁸, or would have to grow past 10³⁰⁰.
- Pasted data is refused if it has a form feed.

### Fitting it to the grid

Path data that's pasted, or written into a link by hand, may be moved and scaled before it's rounded
to the grid. That goes by two boxes. The *outline box* holds its curves and its written points,
control points included. The *handle box* holds the points and handles of the cubics that it becomes.
A subpath that's only a point, such as `M1,1 Z`, counts in neither. A box is *small* if it's under 100
both across and down.

1. Data that has an arc or a quadratic, and a small outline box, is enlarged by rule 3, even if its
   numbers are whole.
2. Other data stays where it is if all its points and handles are points of the grid. It also stays
   if either box lies on the grid and isn't small.
3. The rest is centered, to the nearest whole unit. That goes by the handle box, unless only the
   outline box would fit in 640 by 480. A box that fits isn't shrunk, and is enlarged by the largest
   whole number that leaves a margin of 20, if there is one. One that doesn't fit is shrunk to that
   margin.
4. Handles have to be on the grid. So an arc, an S or a T whose handles wouldn't be gets more points.
5. If the drawing has no room for those points, rules 1 to 3 go by the handle box alone. Then data is
   moved or shrunk even though its outline fits.

The page says whenever data was moved or scaled. It says "rounded" only if rounding shifted a point or
a handle by more than a float's last digits, or made the whole shape one point, and then it warns that
thin regions may have come or gone. Points are placed as doubles, so digits past the 16th or so are
lost.

Lines and cubics in whole numbers keep their exact shape if, with their handles, it's no larger than
the grid, wherever it lies. Other data may not, since rounding can open a sliver between edges that
overlapped, or close one.

### Probes and exports

- Either path can be exported as JSON, as an HTML page that says PASS or FAIL, or as a web platform
  test. "The two pages" below are the last two of those.
- A region's probe is the middle of a pixel where there's room, and is always exact as a double. The
  one for the outside may be left of the grid.
- A probe within 0.01 of an edge is marked `delicate`, and isn't put to a browser, whose 32-bit floats
  may fairly miss it. A region's probe is that near only if the region has no room for a circle 1.5
  units across.
- The two pages check paint at each *pixel probe*, which is marked `"pixel": true`, and the dialog says
  how many there are. Under each rule, its pixel has to be fully painted if the rule fills there, and
  wholly blank if not, even if it's off the grid.
- In a Flattened export, the pixel probes are just those at the middle of a pixel that no edge touches,
  even along a side or at a corner. A path that's only a point counts as an edge here.
- An Original export has its probes in the original's coordinates and with its numbers, and a
  `transform` that takes those to the grid. Its pixel probes are those at the middle of a grid pixel,
  and `leftOut` counts the probes that weren't clear.

### The original

- A drawing's original is its path data as pasted, or as written into a link by hand, with each run
  of whitespace as one space and the ends trimmed. Once a point, a handle or a path is edited or
  reversed, it's the drawing's own curves on the grid, as it is for examples and drawn shapes.
  Changing the edges per curve is no such edit. Undo, Redo, a reload and a link all keep it.
- **Show original** draws it over the board, and you can cut it down under **Paths**.
- It's moved and scaled as the drawing was, and its arcs are true arcs. A subpath that's only a point
  is part of it.
- Its winding number is found at each region's probe, the outside's too, and a region gets a red ring
  if that differs from its own. Within 0.05 of the original, it's *too close to tell*. Distances are
  in grid units, and may be off by 0.01. The marks wait until a drag ends. If the original is just the
  flattened path, nothing is marked or counted.
- **A region that only the original has gets no probe,** so it's never marked, and it's only tested
  if the reported point is in it.
- Nothing is compared, asked or exported for an original that a browser couldn't draw. The page gives
  the first of these reasons that applies:
  1. The transform moves it more than 100,000 across or down, which is too far for a browser's floats.
  2. It has a comma that follows no number, or a decimal point with no digit after it. This page reads
     past those, but a browser stops there. A comma between a number and a command is let through,
     since Chromium reads it.
  3. It has an arc with the large-arc flag whose ends are two points as written, but one when each
     number and sum is a 32-bit float, or the other way round. `M300 100 a100 100 0 1 1 -.00001 0z` is
     an example. The page speaks of the first such arc. The board and the Flattened export still
     follow the written numbers.

### The reported point

- It's two numbers, with one comma or spaces between them. They may have signs, fractions and, as in
  path data, exponents. A field that has only spaces is empty.
- It's in the coordinates that the path data box used, as last applied, when it was typed. An edit to
  data that was moved or scaled changes those to the grid's, and undoing it changes them back.
  - While they aren't the point's own, it isn't used, and the dialog says what to type for the same
    place on the grid. It's used again once the field is changed, or they're its own again.
  - Applying path data, choosing an example or opening a link takes a point that's in use along: the
    same numbers are read in the new coordinates. One that's out of use stays where it was.
  - Undoing or redoing such a step takes the point along only if it was typed before that step was
    made. Otherwise it stays where it was, as it does for an edit.
- It's the last probe, with `"reported": true`. Its paint is checked when any probe's would be. If the
  file has a probe at that place already, to the nearest 2⁻³² of a grid unit, that one gets the mark.
  The dialog gives its winding number, and says which rules fill it.
- Original writes the numbers that were typed, as doubles, so `+12.10` is `12.1`. Flattened moves and
  scales them as the drawing was, and writes the nearest multiple of 2⁻³², with every digit. That's
  within a millionth, unless the data was moved by more than 10⁹, where doubles are too coarse.
- It isn't used if it isn't two numbers, or is more than 100 grid units past a side of the grid. Nor
  is it used where no probe may be. The dialog then says why, and the file is as with an empty field.
  - Under Flattened, that's on an edge. Within 2⁻³² of one, across and down, counts as on it, since
    rounding a point such as `0.1, 0.2` may move it that far. Any other point within 0.01 of an edge
    is used, but it's `delicate`, so the two pages skip it.
  - Under Original, that's wherever it isn't clear. It's never counted in `leftOut`. If it's the only
    clear probe, there's a file with just that one.
- The field keeps its text until a reload. That's no part of a link or of Undo, and changes nothing
  outside the dialog.

### Links

- The drawing is kept in the address, and nowhere else, so the address is the link. It can be 0.4 s
  behind a run of quick changes, and a reload in that time loses them.
- A link that's just what the page would write for a drawn shape opens as one, whoever wrote it. The
  link to pasted data looks like `#pasted_16_m.5_0_h9v9_end`, so a cut anywhere in it is noticed.

### Known limits

- After a canceled touch on the Flattening slider, the board keeps the new value, while the address
  and the Flattened export keep the old one.
- A region that rounding removes isn't counted, so the page may say that 0 regions differ.
- A link that's written by hand has to end in a capital Z, unless it has the `pasted_` form. A damaged
  link stays in the address.
- A browser's floats may fail extreme data that the page does export, so check that before you file a
  bug about it. Chromium's `isPointInPath` failed some originals that were about 0.01 across or less,
  where its `fill()` passed.

## The checks in detail

A *position* below is any place whose coordinates are multiples of 2⁻³² of a grid unit.

**The board shows the shape that you pasted,** apart from flattening and any adjustment that the page
tells you of. This is only tested. [fitting.tests](site/src/formats/fitting.tests) compares the board's
curves with a slow model of SVG's formulas, for every kind of curve and for shapes that touch the
grid's sides, and [shape.tests](site/src/formats/shape.tests) does so for radii down to 10⁻³⁰⁵. Which
arcs are left out is tested against sums in whole numbers.

**Flattening follows the curve.** It's proved that each flattened point is within half a unit, across and down, of its
place on the curve, that a straight line stays one edge, and that a path's edges make an unbroken
loop. That curve is the one on the board, whose points and handles are already rounded. Making it
from those is only tested.

**Winding numbers are exact integers.** They're counted with no floats. It's proved that the count is
0 to the left of the grid ([constancy.stet](site/src/geometry/constancy.stet)), and that a straight
step in any direction changes it by one for each edge that's crossed, with the right sign. That
includes level edges, overlapping ones and steps through a corner
([steps.stet](site/src/geometry/proofs/steps.stet)).

**Reversing every path negates them all.** This is proved at every position, from the board's curves
on, so it covers flattening too ([reversal.stet](site/src/geometry/reversal.stet)). That the same
regions and probes are found again is only tested.

**Overlapping edges and touching corners never create a phantom region.** This is proved of the
flattened path, which may have slivers that rounding opened. The edges are split into *pieces*
wherever they meet, and these are proved, the last four in
[regions.stet](site/src/geometry/regions.stet):

- The pieces cover just the edges that have some length, and meet only at their ends.
- Every position that's on no edge is in exactly one region, and has that region's number.
- A straight step that crosses no edge stays in its region, so one area is never counted as two.
- No loop of pieces goes around part of a region and not the rest, so two areas that such a loop
  parts are never counted as one.
- The number that a piece has for each of its sides is the winding number just beside it there.

They rest on two things that are checked on every call, and would panic: that each separate part of
the drawing lies in some region, and that each region has a probe inside it, and so isn't empty. The
regions are also tested against a slow model that works another way, in exact fractions, on crowded
grids, curves, the examples, slivers, and long edges that nearly overlap.

**A point on an edge is never a probe.** Floats propose each region's probe, and an exact test checks
it on every call. It's proved that every probe has passed that test, and that the test misses no
point of any edge. That a probe is always found is only tested, down to slivers that are a few
billionths of a unit across. So are how much room it has, and which probes are `delicate`.

**The Flattened export is right.** It's proved that a test case has a probe for each region, and so for
every winding number in the drawing, and that each probe's answers are right. It's also proved that
its `path` draws just the edges that were analyzed ([plot.stet](site/src/formats/plot.stet)). The rest
of the file's text is only tested. The two pages skip the `delicate` probes, so they may never ask
about a number that only slivers have. In tests, the files are read back, and the two pages are run in
Chromium on over 3,000 probes, with a stand-in for testharness.js.

**No edge touches a pixel whose paint is checked.** For a Flattened case, it's proved that the pixel
probes are just those probes that are the middle of a pixel that no edge touches
([pixel.stet](site/src/geometry/pixel.stet)), and that each one's answer is right all over its pixel.
So a browser that fills rightly never fails there.

**A browser that paints a pixel probe wrongly never passes.** This is only tested.
[flattened_pages.mjs](test/flattened_pages.mjs) runs both pages in Chromium with a `fill()` that paints
nothing, too faintly, in the wrong color, by the wrong rule or everywhere, and with their own fill
line taken out or missing its rule. A region whose probe isn't a pixel probe has no paint checked.

**Every number given for the original is true of it, and no exported probe is near it.** This is only
tested, since the numbers and distances are found in floats. The tests use a slow model that follows
SVG's own formulas ([finding.tests](site/src/geometry/finding.tests)), and run Original pages in
Chromium. What's proved is how the findings are used:

- A region is marked just when a number was found there that isn't its own.
- With no reported point, an Original case has just the clear probes, in order, and counts the rest.
  There's no case if none is clear.
- Each of those probes has the number that was found, the right fills for that number, and a pixel
  mark just if it's a pixel's middle.

Deciding that an original is just the flattened path, or can't be compared, is only tested. So are
the `transform` and the probes' coordinates under it.

**An Original export has the data of the drawing on the board.** It's proved that a drawing's original
is either pasted text that this page reads as the drawing's very paths, or those paths written out,
and that the case has that text. It's only tested that the text is just what you pasted, and that an
edit, Undo, a reload and a link each leave the right original.

**The reported point's answers are true of the path in the same file.**

- Under Flattened, this is proved. So is that the point is on no edge, and that its paint is checked
  by the same rule as any probe's.
- Under Original, its number is found in floats, and so is only tested. It's proved that the point is
  used only where it was found to be clear, and that a probe that's added for it has the number that
  was found, with its fills and pixel mark.
- Under both, it's proved that the path and the other answers stay as they were, that the point comes
  last unless a probe is there already, and that an empty field or a refused point changes nothing.

Reading the two numbers, placing them on the grid, and which points beside an edge are refused or
`delicate` are only tested. So is that the dialog uses the drawing as it is now.

**A probe that's marked as reported is at the place that you typed,** unless other path data has been
applied or opened since. It's proved that typing gives the point the coordinates of the drawing as it
is then, that an edit leaves those alone, and that the point is never read in any others. What Apply,
Undo and Redo do to them is only tested, on drawn sessions
([session.tests](site/src/editing/session.tests)). So is the text that's offered for the same place.

It's also proved that the two rules disagree just where the number is even and not 0, that a piece
counts as a rule's boundary just when the rule fills one side of it and not the other, and that the
crossings listed for a ray add up to the winding number. Areas are only tested.

## The code

To check a change, run `stet prove --thorough` and then `stet test --thorough --scripts`. The page's
tests need Chromium. A file's tests are in the `.tests` file of the same name, and what several tests
share is in files whose names end in `helpers.tests` or `model.tests`.

| In site/src | What it holds |
|-|-|
| geometry/ | This flattens paths, splits their edges, traces regions and finds probes, and says what's proved of those. Start at tangle.stet. It also has the true curves that an original is made of. |
| geometry/proofs/ | This is the working. Start at place.stet and span.stet for its words, and at partition.stet for the argument. |
| formats/ | This turns text into drawings, and drawings into text. The next table has its files. |
| editing/ | This says what each edit does. Undo and Redo are in session.stet, and what they do to the reported point is in point_field.stet. |
| display/ | This works out how a drawing is shown, in plain functions. |
| state/, views/ | These are the page itself, which app.stet puts together. |

| In formats/ | Its files |
|-|-|
| Reading path data | scanner.stet and written.stet read the numbers, commands.stet reads the commands, and pen.stet draws them. fitting.stet and handles.stet have the rules of fitting. path_reader.stet runs all of those and rounds the result, and pasted.stet keeps it with its text. |
| Writing | path_writer.stet writes path data, and plot.stet says what that draws, for the proofs. decimals.stet writes positions, and link.stet writes and reads links. |
| The original | original.stet holds it, obstacle.stet says why a browser couldn't draw it, and comparison.stet compares it with the flattened path. |
| Exports | answer_key.stet has what the two exports share, and flattened_case.stet and original_case.stet have the rest. reported_point.stet reads the point that's typed, test_files.stet writes the files, and score.stet marks this browser's answers. |

The scripts in test/ download exported pages from the built site, and run them in Chromium.

The page uses Stet's look, data table, code view, tabs, menus, dialogs, toasts, tooltips, shortcuts, undo
and gestures. From extra/zoomable it takes the rules and the buttons, but not the frame, which would
take the drags that edit and enlarge the handles. It leaves extra/panes, since the columns have to
stack on a phone, and extra/sortable, since the order of paths changes nothing.
