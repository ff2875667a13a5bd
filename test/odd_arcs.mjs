#!/usr/bin/env node
// Runs the exported pages in Chromium for arcs that are left out, grown or cut, or whose ends all but meet.
import assert from "node:assert/strict";
import { randomNumbers } from "./support/drawings.mjs";
import { downloadPages, flattenedPages, openDrawing, pagesOfBoth, run, tab, verdictOf } from "./support/site.mjs";
import { expectPass } from "./support/verdicts.mjs";

await run([
  checkOddArcs,
  checkArcsWithCloseEnds,
]);

async function checkOddArcs() {
  const circle = "M185 60 A225 225 0 1 1 455 420 A225 225 0 1 1 185 60Z";
  for (const [data, totals] of [
    ["M100.1 100 h200.2 A50 50 0 1 0 300.3 100 V300 H100.1 Z", "2 probes, 2 pixels"],
    ["M.1 .1 h.2 A1 1 0 1 0 .3 .1 V2.1 H.1Z", "2 probes, 2 pixels"],
    ["M100 300 A1e-10 1e-10 0 0 1 300 300Z", "2 probes, 2 pixels"],
    [`${circle} M230 150 L410 210 L230 330Z M290 170 L350 190 L350 130Z`, "4 probes, 4 pixels"],
  ]) {
    for (const pages of await pagesOfBoth(data)) await expectPass(pages, totals);
  }

  // A browser's floats would join this arc's ends, so it has no Original pages.
  await expectPass(await flattenedPages("M300 100 a100 100 0 1 1 -.00001 0z"), "2 probes, 2 pixels");
}

// Chromium draws all of these as its floats allow, so no page may say that it fails.
async function checkArcsWithCloseEnds() {
  const below = randomNumbers();
  const outcomes = new Set();
  for (let i = 0; i < 24; i++) {
    const [start, stride] = [3000 + below(90000), below(3000) - 1500];
    const arc = i % 2 ? `A900 900 0 1 0 ${(start + stride) / 10} 100` : `a900 900 0 1 1 -1e-${2 + below(5)} 0`;
    await openDrawing(`M${start / 10} 100 h${stride / 10} ${arc} v500 z`);
    const warning = await tab.evaluate(`document.querySelector("dialog .warning")?.textContent`);
    if (warning) assert.match(warning, /no file for the original.* in a browser’s floats/);
    else assert.match(await verdictOf((await downloadPages("Original")).html), /^PASS: /);
    outcomes.add(`${i % 2} ${Boolean(warning)}`);
  }

  assert.equal(outcomes.size, 4, "each kind of arc should be both exported and held back");
}
