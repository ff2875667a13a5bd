#!/usr/bin/env node
// Runs the two Original pages in Chromium, for chosen curves and for random ones.
import assert from "node:assert/strict";
import { until } from "./support/chromium.mjs";
import { icon, randomCurves, randomNumbers } from "./support/drawings.mjs";
import { flattenedPages, openDrawing, originalPages, resultsOf, run, tab, verdictOf } from "./support/site.mjs";
import { edited, expectFailures, expectPass, fills, rules, subtestsFor, underBothRules, withFill } from "./support/verdicts.mjs";

await run([
  checkStraightenedCurve,
  checkOriginals,
  checkOriginalUnderTransform,
  checkRandomOriginals,
  checkLargestOriginal,
]);

// This is the bug that only an Original export can catch.
async function checkStraightenedCurve() {
  const data = "M100 300 Q250 0 400 300 Z";
  const straightQ = `Path2D = class extends Path2D {
    constructor(data) { super(data.replace(/Q[\\d.]+ [\\d.]+ /g, "L")); }
  };`;
  const withStraightQ = pages => edited(pages, "<script>", `<script>${straightQ}</script><script>`);
  const totals = "2 probes, 2 pixels";
  await expectPass(withStraightQ(await flattenedPages(data)), totals);

  const pages = await originalPages(data);
  const { html, wpt } = withStraightQ(pages);
  const failures = rules.flatMap(rule => [
    `FAIL: ${rule} fill() at pixel 250, 225 should be painted`,
    `FAIL: ${rule} at 250.5, 225.5 should be true`,
  ]);
  await expectPass(pages, totals);
  assert.deepEqual((await verdictOf(html)).split("\n"), failures);
  const { subtests, failed } = await resultsOf(wpt);
  assert.deepEqual([failed.length, subtests], [failures.length, subtestsFor(totals)]);

  // The site's own line catches it too.
  const { identifier } = await tab.send("Page.addScriptToEvaluateOnNewDocument", { source: straightQ });
  await openDrawing(data);
  assert.equal(
    await until("the verdict", () => tab.evaluate(`document.querySelector(".browser-check .danger")?.textContent`)),
    "This browser’s isPointInPath agrees at 2 of 2 probes. On the original, it is wrong at 1 of 2 probes, first in region 1.",
  );
  await tab.send("Page.removeScriptToEvaluateOnNewDocument", { identifier });
}

async function checkOriginals() {
  for (const [data, totals, options] of [
    ["M0 0 L900 300 L0 900 Z M300 100 L600 200 L600 10 Z", "3 probes, 3 pixels, 1 probe left out"],
    ["M100 300 Q250 0 400 300 Z M240 200 H260 V220 H240 Z", "2 probes, 2 pixels", { steps: 1 }],
    ["M0 0 C100 33 200 66 300 99 Z", "1 probe, 1 pixel, 8 probes left out"],
    ["M100 100 H300 V103 H100 Z", "2 probes, 2 pixels"],
    ["M100 100 H300 V102 H100 Z", "1 probe, 1 pixel, 1 probe left out"],
    ["M100 100.4 H300 V100.5 H100 Z", "1 probe, 1 pixel, 1 probe left out"],
    ["M100 200 Q250 0 400 201 Q400 500 200 200 Q150 400 100 200 Z", "2 probes, 1 pixel", { steps: 1 }],
    ["M100120 -99910 h400 v300", "2 probes, 2 pixels"],
    ["M10000.1 0 H.1 A5000 5000 0 1 0 .1 0 V5000 Z", "2 probes, 2 pixels"],
    ["M300 100 a100 100 0 1 1 -.0001 0z", "2 probes, 2 pixels"],
  ]) {
    await expectPass(await originalPages(data, options), totals);
  }
}

// A wrong pixel is named on the grid, though the probes are in the icon's own coordinates.
async function checkOriginalUnderTransform() {
  const pages = await originalPages(icon);
  const ringIsBlank = underBothRules("149, 240 should be painted");
  const totals = "3 probes, 3 pixels";
  await expectPass(pages, totals);
  await expectFailures(withFill(pages, fills.halfStrength), ringIsBlank, totals);
  await expectFailures(edited(pages, "context.transform(...fixture.transform);", ""), ringIsBlank, totals);

  const offTheGrid = withFill(await originalPages("M-320 -240 h640 v480 h-640"), fills.everything);
  await expectFailures(offTheGrid, underBothRules("-20, 240 should be blank"), "2 probes, 2 pixels");
}

async function checkRandomOriginals() {
  const below = randomNumbers();
  for (const unit of [0.001, 0.05, 0.1, 1, 1, 7, 1000]) {
    await expectOriginalToPass(randomCurves(below, 12, unit), 1 + below(16), 3);
  }
}

async function checkLargestOriginal() {
  await expectOriginalToPass(randomCurves(randomNumbers(), 199, 1, "LHVCSQT"), 4, 300);
}

async function expectOriginalToPass(data, steps, leastProbes) {
  const { html } = await originalPages(data, { steps });
  const verdict = await verdictOf(html);
  assert.match(verdict, /^PASS: /, `${data}\n${verdict}`);
  assert.ok(parseInt(verdict.slice("PASS: ".length)) >= leastProbes, `${data}\n${verdict}`);
}
