#!/usr/bin/env node
// Runs both exports' pages in Chromium with a reported point, and with a bug at just that point.
import assert from "node:assert/strict";
import { icon, scribble, squares } from "./support/drawings.mjs";
import { pagesOfBoth, resultsOf, run, verdictOf } from "./support/site.mjs";
import { edited, expectFailures, expectPass, withFill } from "./support/verdicts.mjs";

await run([
  checkReportedPoints,
  checkBugAtReportedPoint,
  checkReportedPointsInLargestDrawing,
]);

async function checkReportedPoints() {
  for (const [data, point, totals, options] of [
    [squares, "210, 290", "4 probes, 3 pixels"],
    [squares, "-100, 10", "4 probes, 3 pixels"],
    [squares, "739.5, -99.5", "4 probes, 4 pixels"],
    [icon, "12,4", "4 probes, 3 pixels"],
    [icon, "12.1, 4.3", "4 probes, 3 pixels"],
    [icon, "12.25, 4.25", "4 probes, 4 pixels"],
    ["M100 300 Q250 0 400 300 Z M240 200 H260 V220 H240 Z", "250, 260", "3 probes, 2 pixels", { steps: 1 }],
    ["M100 300 Q250 0 400 300 Z", "250.5, 225.5", "2 probes, 2 pixels"],
  ]) {
    for (const pages of await pagesOfBoth(data, { ...options, point })) await expectPass(pages, totals);
  }

  const [delicate, unused] = await pagesOfBoth(squares, { point: "200.005, 250" });
  await expectPass(delicate, "3 probes, 3 pixels, 1 delicate probe skipped");
  await expectPass(unused, "3 probes, 3 pixels");
}

// These are bugs that spoil just part of a region, so that no other probe catches them.
async function checkBugAtReportedPoint() {
  const hole = "fill(rule); this.clearRect(210, 290, 1, 1);";
  const withMiss = pages => edited(pages, "<script>", `<script>{
    const real = CanvasRenderingContext2D.prototype.isPointInPath;
    CanvasRenderingContext2D.prototype.isPointInPath = function (path, x, y, rule) {
      return real.call(this, path, x, y, rule) && !(x === 210.5 && y === 290.5);
    };
  }</script><script>`);
  const totals = "4 probes, 4 pixels";
  for (const pages of await pagesOfBoth(squares, { point: "210.5 290.5" })) {
    await expectPass(pages, totals);
    await expectFailures(withFill(pages, hole), ["nonzero fill() at pixel 210, 290 should be painted"], totals);
    const { html, wpt } = withMiss(pages);
    assert.equal(await verdictOf(html), "FAIL: nonzero at 210.5, 290.5 should be true");
    assert.deepEqual((await resultsOf(wpt)).failed, ["nonzero at 210.5, 290.5, where the winding number is 2"]);
  }

  for (const pages of await pagesOfBoth(squares)) {
    await expectPass(withMiss(withFill(pages, hole)), "3 probes, 3 pixels");
  }
}

async function checkReportedPointsInLargestDrawing() {
  for (const { html } of await pagesOfBoth(scribble(200), { point: "36.3, 41.7" })) {
    assert.match(html, /"reported": true}\n  ]/);
    assert.match(await verdictOf(html), /^PASS: /);
  }
}
