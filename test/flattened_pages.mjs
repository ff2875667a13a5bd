#!/usr/bin/env node
// Runs the two Flattened pages in Chromium, as it is and with a fill() that's broken. One drawing is a
// scribble of the largest size, so thousands of answers are compared with a renderer that isn't ours.
import assert from "node:assert/strict";
import { scribble, squares } from "./support/drawings.mjs";
import { flattenedPages, run, verdictOf } from "./support/site.mjs";
import { edited, expectFailures, expectPass, fills, underBothRules, withFill } from "./support/verdicts.mjs";

await run([
  checkSquare,
  checkSquareInSquare,
  checkProbesOffTheGrid,
  checkThinShapes,
  checkLargestScribble,
]);

async function checkSquare() {
  const pages = await flattenedPages("M100 100 H300 V300 H100 Z");
  const totals = "2 probes, 2 pixels";
  await expectPass(pages, totals);
  for (const fill of [fills.nothing, fills.halfStrength, fills.nearlyOpaque, fills.gray]) {
    await expectFailures(withFill(pages, fill), underBothRules("200, 200 should be painted"), totals);
  }

  await expectFailures(withFill(pages, fills.faintLeak), underBothRules("80, 200 should be blank"), totals);
  await expectFailures(edited(pages, "context.fill(path, rule);", ""), underBothRules("200, 200 should be painted"), totals);
}

async function checkSquareInSquare() {
  const pages = await flattenedPages(squares);
  const holeIsFilled = ["evenodd fill() at pixel 250, 250 should be blank"];
  const totals = "3 probes, 3 pixels";
  await expectPass(pages, totals);
  await expectFailures(withFill(pages, fills.alwaysNonzero), holeIsFilled, totals);
  await expectFailures(edited(pages, "context.fill(path, rule)", "context.fill(path)"), holeIsFilled, totals);
  await expectFailures(withFill(pages, fills.alwaysEvenOdd), ["nonzero fill() at pixel 250, 250 should be painted"], totals);
}

// A read past a canvas's side is blank whatever was painted, so it would hide a leak.
async function checkProbesOffTheGrid() {
  for (const [data, totals, pixel] of [
    ["M0 0 H640 V480 H0 Z", "2 probes, 2 pixels", "-20, 240"],
    ["M19 100 H22 V103 H19 Z", "2 probes, 2 pixels", "-1, 101"],
    ["M100 480 H300 Z", "1 probe, 1 pixel", "80, 480"],
  ]) {
    const pages = await flattenedPages(data);
    await expectPass(pages, totals);
    await expectFailures(withFill(pages, fills.everything), underBothRules(`${pixel} should be blank`), totals);
  }
}

async function checkThinShapes() {
  await expectPass(await flattenedPages("M100 100 H300 V102 H100 Z"), "2 probes, 1 pixel");
  await expectPass(await flattenedPages("M100 100 H300 V103 H100 Z"), "2 probes, 2 pixels");
  await expectPass(await flattenedPages("M0 0 L480 479 L479 478 Z"), "1 probe, 1 pixel, 1 delicate probe skipped");
}

async function checkLargestScribble() {
  const pages = await flattenedPages(scribble(200));
  const lines = pages.html.split("\n").filter(line => /"winding"/.test(line));
  const [pixels, skipped] = [/"pixel"/, /"delicate"/].map(mark => lines.filter(line => mark.test(line)).length);
  const probes = lines.length - skipped;
  assert.ok(probes > 3000 && pixels > 1000, `only ${probes} probes and ${pixels} pixels`);
  await expectPass(pages, `${probes} probes, ${pixels} pixels, ${skipped} delicate probes skipped`);

  // A page that couldn't fail would pass the checks above too.
  const wrong = pages.html.replace('"evenodd": false', '"evenodd": true');
  assert.match(
    await verdictOf(wrong),
    /^FAIL: evenodd fill\(\) at pixel \S+ \S+ should be painted\nFAIL: evenodd at \S+ \S+ should be true$/,
  );
}
