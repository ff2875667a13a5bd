#!/usr/bin/env node
// Gives the built site some drawings, downloads the two pages that it exports for each, and runs them
// in Chromium, as it is and with a fill() that's broken. One is a scribble of the largest size, so
// thousands of answers are compared with a renderer that isn't ours. So are those of some originals.
import assert from "node:assert/strict";
import { once } from "node:events";
import fs from "node:fs";
import http from "node:http";
import os from "node:os";
import path from "node:path";
import { launch, until } from "./support/chromium.mjs";

// This stands in for testharness.js, and has only what the export uses.
const harness = `
  var names = [], failed = [];
  function assert_equals(a, b) { if (a !== b) throw new Error(); }
  function test(body, name) { names.push(name); try { body(); } catch { failed.push(name); } }`;

// Ways for a browser to fill wrongly, for withFill.
const fills = {
  nothing: "",
  halfStrength: "this.globalAlpha = 0.5; fill(rule);",
  nearlyOpaque: "this.globalAlpha = 254 / 255; fill(rule);",
  gray: "this.fillStyle = 'gray'; fill(rule);",
  faintLeak: "fill(rule); this.globalAlpha = 1 / 255; flood();",
  everything: "flood();",
  alwaysNonzero: "fill('nonzero');",
  alwaysEvenOdd: "fill('evenodd');",
};

const rules = ["nonzero", "evenodd"];

const squares = "M100 100 H400 V400 H100 Z M200 200 H300 V300 H200 Z";
const icon = "M12 2a10 10 0 1 0 0 20 10 10 0 0 0 0-20zm0 4.5a5.5 5.5 0 1 1 0 11 5.5 5.5 0 0 1 0-11z";

const saved = [];

const folder = fs.mkdtempSync(path.join(os.tmpdir(), "tangle-"));
const server = http.createServer(serve).listen(0, "127.0.0.1");
await once(server, "listening");
const origin = `http://127.0.0.1:${server.address().port}`;
const tab = await launch(path.join(folder, "profile"));
try {
  await tab.send("Page.enable");
  await tab.send("Page.setDownloadBehavior", { behavior: "allow", downloadPath: folder });
  await checkSquare();
  await checkSquareInSquare();
  await checkProbesOffTheGrid();
  await checkThinShapes();
  await checkLargestScribble();
  await checkStraightenedCurve();
  await checkOriginals();
  await checkOriginalUnderTransform();
  await checkRandomOriginals();
  await checkLargestOriginal();
  await checkOddArcs();
  await checkArcsWithCloseEnds();
  await checkReportedPoints();
  await checkBugAtReportedPoint();
  await checkReportedPointsInLargestDrawing();
} finally {
  await tab.close();
  server.close();
  await fs.promises.rm(folder, { recursive: true, force: true, maxRetries: 10 });
}

async function checkLargestScribble() {
  const pages = await flattenedPages(scribble(200));
  const lines = pages.html.split("\n").filter(line => /"winding"/.test(line));
  const [pixels, skipped] = [/"pixel"/, /"delicate"/].map(mark => lines.filter(line => mark.test(line)).length);
  const probes = lines.length - skipped;
  assert.ok(probes > 3000 && pixels > 1000, `only ${probes} probes and ${pixels} pixels`);
  await expectPass(pages, `${probes} probes, ${pixels} pixels, ${skipped} delicate probes skipped`);

  // A page that couldn't fail would pass the checks above too.
  const wrong = pages.html.replace('"evenodd": false', '"evenodd": true');
  assert.match(
    await verdictOf(wrong),
    /^FAIL: evenodd fill\(\) at pixel \S+ \S+ should be painted\nFAIL: evenodd at \S+ \S+ should be true$/,
  );
}

async function checkSquare() {
  const pages = await flattenedPages("M100 100 H300 V300 H100 Z");
  const totals = "2 probes, 2 pixels";
  await expectPass(pages, totals);
  for (const fill of [fills.nothing, fills.halfStrength, fills.nearlyOpaque, fills.gray]) {
    await expectFailures(withFill(pages, fill), underBothRules("200, 200 should be painted"), totals);
  }

  await expectFailures(withFill(pages, fills.faintLeak), underBothRules("80, 200 should be blank"), totals);
  await expectFailures(edited(pages, "context.fill(path, rule);", ""), underBothRules("200, 200 should be painted"), totals);
}

async function checkSquareInSquare() {
  const pages = await flattenedPages(squares);
  const holeIsFilled = ["evenodd fill() at pixel 250, 250 should be blank"];
  const totals = "3 probes, 3 pixels";
  await expectPass(pages, totals);
  await expectFailures(withFill(pages, fills.alwaysNonzero), holeIsFilled, totals);
  await expectFailures(edited(pages, "context.fill(path, rule)", "context.fill(path)"), holeIsFilled, totals);
  await expectFailures(withFill(pages, fills.alwaysEvenOdd), ["nonzero fill() at pixel 250, 250 should be painted"], totals);
}

// A read past a canvas's side is blank whatever was painted, so it would hide a leak.
async function checkProbesOffTheGrid() {
  for (const [data, totals, pixel] of [
    ["M0 0 H640 V480 H0 Z", "2 probes, 2 pixels", "-20, 240"],
    ["M19 100 H22 V103 H19 Z", "2 probes, 2 pixels", "-1, 101"],
    ["M100 480 H300 Z", "1 probe, 1 pixel", "80, 480"],
  ]) {
    const pages = await flattenedPages(data);
    await expectPass(pages, totals);
    await expectFailures(withFill(pages, fills.everything), underBothRules(`${pixel} should be blank`), totals);
  }
}

async function checkThinShapes() {
  await expectPass(await flattenedPages("M100 100 H300 V102 H100 Z"), "2 probes, 1 pixel");
  await expectPass(await flattenedPages("M100 100 H300 V103 H100 Z"), "2 probes, 2 pixels");
  await expectPass(await flattenedPages("M0 0 L480 479 L479 478 Z"), "1 probe, 1 pixel, 1 delicate probe skipped");
}

// This is the bug that only an Original export can catch.
async function checkStraightenedCurve() {
  const data = "M100 300 Q250 0 400 300 Z";
  const straightQ = `Path2D = class extends Path2D {
    constructor(data) { super(data.replace(/Q[\\d.]+ [\\d.]+ /g, "L")); }
  };`;
  const withStraightQ = pages => edited(pages, "<script>", `<script>${straightQ}</script><script>`);
  const totals = "2 probes, 2 pixels";
  await expectPass(withStraightQ(await flattenedPages(data)), totals);

  const pages = await originalPages(data);
  const { html, wpt } = withStraightQ(pages);
  const failures = rules.flatMap(rule => [
    `FAIL: ${rule} fill() at pixel 250, 225 should be painted`,
    `FAIL: ${rule} at 250.5, 225.5 should be true`,
  ]);
  await expectPass(pages, totals);
  assert.deepEqual((await verdictOf(html)).split("\n"), failures);
  const { subtests, failed } = await resultsOf(wpt);
  assert.deepEqual([failed.length, subtests], [failures.length, subtestsFor(totals)]);

  // The site's own line catches it too.
  const { identifier } = await tab.send("Page.addScriptToEvaluateOnNewDocument", { source: straightQ });
  await openDrawing(data);
  assert.equal(
    await until("the verdict", () => tab.evaluate(`document.querySelector(".browser-check .danger")?.textContent`)),
    "This browser’s isPointInPath agrees at 2 of 2 probes. On the original, it is wrong at 1 of 2 probes, first in region 1.",
  );
  await tab.send("Page.removeScriptToEvaluateOnNewDocument", { identifier });
}

async function checkOriginals() {
  for (const [data, totals, options] of [
    ["M0 0 L900 300 L0 900 Z M300 100 L600 200 L600 10 Z", "3 probes, 3 pixels, 1 probe left out"],
    ["M100 300 Q250 0 400 300 Z M240 200 H260 V220 H240 Z", "2 probes, 2 pixels", { steps: 1 }],
    ["M0 0 C100 33 200 66 300 99 Z", "1 probe, 1 pixel, 8 probes left out"],
    ["M100 100 H300 V103 H100 Z", "2 probes, 2 pixels"],
    ["M100 100 H300 V102 H100 Z", "1 probe, 1 pixel, 1 probe left out"],
    ["M100 100.4 H300 V100.5 H100 Z", "1 probe, 1 pixel, 1 probe left out"],
    ["M100 200 Q250 0 400 201 Q400 500 200 200 Q150 400 100 200 Z", "2 probes, 1 pixel", { steps: 1 }],
    ["M100120 -99910 h400 v300", "2 probes, 2 pixels"],
    ["M10000.1 0 H.1 A5000 5000 0 1 0 .1 0 V5000 Z", "2 probes, 2 pixels"],
    ["M300 100 a100 100 0 1 1 -.0001 0z", "2 probes, 2 pixels"],
  ]) {
    await expectPass(await originalPages(data, options), totals);
  }
}

// A wrong pixel is named on the grid, though the probes are in the icon's own coordinates.
async function checkOriginalUnderTransform() {
  const pages = await originalPages(icon);
  const ringIsBlank = underBothRules("149, 240 should be painted");
  const totals = "3 probes, 3 pixels";
  await expectPass(pages, totals);
  await expectFailures(withFill(pages, fills.halfStrength), ringIsBlank, totals);
  await expectFailures(edited(pages, "context.transform(...fixture.transform);", ""), ringIsBlank, totals);

  const offTheGrid = withFill(await originalPages("M-320 -240 h640 v480 h-640"), fills.everything);
  await expectFailures(offTheGrid, underBothRules("-20, 240 should be blank"), "2 probes, 2 pixels");
}

async function checkRandomOriginals() {
  const below = randomNumbers();
  for (const unit of [0.001, 0.05, 0.1, 1, 1, 7, 1000]) {
    await expectOriginalToPass(randomCurves(below, 12, unit), 1 + below(16), 3);
  }
}

async function checkLargestOriginal() {
  await expectOriginalToPass(randomCurves(randomNumbers(), 199, 1, "LHVCSQT"), 4, 300);
}

async function checkOddArcs() {
  const circle = "M185 60 A225 225 0 1 1 455 420 A225 225 0 1 1 185 60Z";
  for (const [data, totals] of [
    ["M100.1 100 h200.2 A50 50 0 1 0 300.3 100 V300 H100.1 Z", "2 probes, 2 pixels"],
    ["M.1 .1 h.2 A1 1 0 1 0 .3 .1 V2.1 H.1Z", "2 probes, 2 pixels"],
    ["M100 300 A1e-10 1e-10 0 0 1 300 300Z", "2 probes, 2 pixels"],
    [`${circle} M230 150 L410 210 L230 330Z M290 170 L350 190 L350 130Z`, "4 probes, 4 pixels"],
  ]) {
    for (const pages of await pagesOfBoth(data)) await expectPass(pages, totals);
  }

  // A browser's floats would join this arc's ends, so it has no Original pages.
  await expectPass(await flattenedPages("M300 100 a100 100 0 1 1 -.00001 0z"), "2 probes, 2 pixels");
}

// Chromium draws all of these as its floats allow, so no page may say that it fails.
async function checkArcsWithCloseEnds() {
  const below = randomNumbers();
  const outcomes = new Set();
  for (let i = 0; i < 24; i++) {
    const [start, stride] = [3000 + below(90000), below(3000) - 1500];
    const arc = i % 2 ? `A900 900 0 1 0 ${(start + stride) / 10} 100` : `a900 900 0 1 1 -1e-${2 + below(5)} 0`;
    await openDrawing(`M${start / 10} 100 h${stride / 10} ${arc} v500 z`);
    const warning = await tab.evaluate(`document.querySelector("dialog .warning")?.textContent`);
    if (warning) assert.match(warning, /no file for the original.* in a browser’s floats/);
    else assert.match(await verdictOf((await downloadPages("Original")).html), /^PASS: /);
    outcomes.add(`${i % 2} ${Boolean(warning)}`);
  }

  assert.equal(outcomes.size, 4, "each kind of arc should be both exported and held back");
}

async function checkReportedPoints() {
  for (const [data, point, totals, options] of [
    [squares, "210, 290", "4 probes, 3 pixels"],
    [squares, "-100, 10", "4 probes, 3 pixels"],
    [squares, "739.5, -99.5", "4 probes, 4 pixels"],
    [icon, "12,4", "4 probes, 3 pixels"],
    [icon, "12.1, 4.3", "4 probes, 3 pixels"],
    [icon, "12.25, 4.25", "4 probes, 4 pixels"],
    ["M100 300 Q250 0 400 300 Z M240 200 H260 V220 H240 Z", "250, 260", "3 probes, 2 pixels", { steps: 1 }],
    ["M100 300 Q250 0 400 300 Z", "250.5, 225.5", "2 probes, 2 pixels"],
  ]) {
    for (const pages of await pagesOfBoth(data, { ...options, point })) await expectPass(pages, totals);
  }

  const [delicate, unused] = await pagesOfBoth(squares, { point: "200.005, 250" });
  await expectPass(delicate, "3 probes, 3 pixels, 1 delicate probe skipped");
  await expectPass(unused, "3 probes, 3 pixels");
}

// These are bugs that spoil just part of a region, so that no other probe catches them.
async function checkBugAtReportedPoint() {
  const hole = "fill(rule); this.clearRect(210, 290, 1, 1);";
  const withMiss = pages => edited(pages, "<script>", `<script>{
    const real = CanvasRenderingContext2D.prototype.isPointInPath;
    CanvasRenderingContext2D.prototype.isPointInPath = function (path, x, y, rule) {
      return real.call(this, path, x, y, rule) && !(x === 210.5 && y === 290.5);
    };
  }</script><script>`);
  const totals = "4 probes, 4 pixels";
  for (const pages of await pagesOfBoth(squares, { point: "210.5 290.5" })) {
    await expectPass(pages, totals);
    await expectFailures(withFill(pages, hole), ["nonzero fill() at pixel 210, 290 should be painted"], totals);
    const { html, wpt } = withMiss(pages);
    assert.equal(await verdictOf(html), "FAIL: nonzero at 210.5, 290.5 should be true");
    assert.deepEqual((await resultsOf(wpt)).failed, ["nonzero at 210.5, 290.5, where the winding number is 2"]);
  }

  for (const pages of await pagesOfBoth(squares)) {
    await expectPass(withMiss(withFill(pages, hole)), "3 probes, 3 pixels");
  }
}

async function checkReportedPointsInLargestDrawing() {
  for (const { html } of await pagesOfBoth(scribble(200), { point: "36.3, 41.7" })) {
    assert.match(html, /"reported": true}\n  ]/);
    assert.match(await verdictOf(html), /^PASS: /);
  }
}

async function expectOriginalToPass(data, steps, leastProbes) {
  const { html } = await originalPages(data, { steps });
  const verdict = await verdictOf(html);
  assert.match(verdict, /^PASS: /, `${data}\n${verdict}`);
  assert.ok(parseInt(verdict.slice("PASS: ".length)) >= leastProbes, `${data}\n${verdict}`);
}

// `totals` is what the HTML page says after "PASS: ".
async function expectPass({ html, wpt }, totals) {
  assert.equal(await verdictOf(html), `PASS: ${totals}`);
  assert.deepEqual(await resultsOf(wpt), { subtests: subtestsFor(totals), failed: [] });
}

// A pixel's subtest is named as the other page words its failure.
async function expectFailures({ html, wpt }, failed, totals) {
  assert.equal(await verdictOf(html), failed.map(line => `FAIL: ${line}`).join("\n"));
  assert.deepEqual(await resultsOf(wpt), { subtests: subtestsFor(totals), failed });
}

// A web platform test has a subtest for each probe and each pixel, under each rule.
function subtestsFor(totals) {
  const [, probes, pixels] = totals.match(/^(\d+) probes?, (\d+) pixels?/);
  return (Number(probes) + Number(pixels)) * rules.length;
}

function underBothRules(failure) {
  return rules.map(rule => `${rule} fill() at pixel ${failure}`);
}

function edited({ html, wpt }, from, to) {
  return { html: html.replace(from, to), wpt: wpt.replace(from, to) };
}

// The pages as they'd run in a browser that has this for the body of fill().
function withFill(pages, body) {
  return edited(pages, "<script>", `<script>{
    const realFill = CanvasRenderingContext2D.prototype.fill;
    CanvasRenderingContext2D.prototype.fill = function (path, rule) {
      const fill = rule => realFill.call(this, path, rule);
      const flood = () => this.fillRect(-2000, -2000, 4000, 4000);
      ${body}
    };
  }</script><script>`);
}

// They're the same on every run.
function randomNumbers() {
  let seed = 1;
  return limit => (seed = seed * 48271 % 2147483647) % limit;
}

// Path data with fractions, some 400 times `unit` across.
function randomCurves(below, count, unit, letters = "LHVCSQTAAlcsqtaZM") {
  const numbers = count => Array.from({ length: count }, () => +(below(40000) / 100 * unit).toPrecision(6)).join(" ");
  const command = letter => letter + (/a/i.test(letter)
    ? `${numbers(2)} ${below(360)} ${below(2)} ${below(2)} ${numbers(2)}`
    : numbers({ Z: 0, H: 1, V: 1, C: 6, S: 4, Q: 4 }[letter.toUpperCase()] ?? 2));
  return `M${numbers(2)}${Array.from({ length: count }, () => command(letters[below(letters.length)])).join("")}`;
}

// A polygon of random corners.
function scribble(corners) {
  const below = randomNumbers();
  return `M${Array.from({ length: corners }, () => `${below(641)} ${below(481)}`).join(" L")} Z`;
}

function serve({ url }, response) {
  if (url.startsWith("/resources/")) return response.end(harness);
  response.setHeader("content-type", url.endsWith(".js") ? "text/javascript" : "text/html");
  if (url.startsWith("/saved/")) return response.end(saved[path.basename(url)]);
  const file = path.join(process.env.SITE, url);
  if (!fs.existsSync(file)) return response.writeHead(404).end();
  response.end(fs.readFileSync(file));
}

async function visit(address) {
  await tab.send("Page.navigate", { url: origin + address });
  const hasLoaded = `location.pathname === "${address.split("#")[0]}" && document.readyState === "complete"`;
  await until(address, () => tab.evaluate(hasLoaded));
}

function click(label) {
  return until(label, () => tab.evaluate(`{
    const button = [...document.querySelectorAll("button")].find(it => it.textContent === "${label}");
    button?.click();
    Boolean(button);
  }`));
}

// Loads the site with this path data, and leaves the export dialog open at Original. That quotes
// the data, which shows that it has replaced the first example.
async function openDrawing(data, { steps = 16, point = "" } = {}) {
  await open("");
  await visit(`/index.html#pasted_${steps}_${data.replaceAll(" ", "_")}_end`);
  await click("Export test");
  await click("Original");
  const hasOpened = text => text?.includes(data) || text?.includes("no file for the original");
  await until("the drawing", async () => hasOpened(await tab.evaluate(`document.querySelector("dialog")?.textContent`)));
  await tab.evaluate(`document.getElementById("reported-point").focus()`);
  await tab.send("Input.insertText", { text: point });
}

async function flattenedPages(data, options) {
  await openDrawing(data, options);
  return downloadPages("Flattened");
}

async function originalPages(data, options) {
  await openDrawing(data, options);
  return downloadPages("Original");
}

async function pagesOfBoth(data, options) {
  await openDrawing(data, options);
  return [await downloadPages("Flattened"), await downloadPages("Original")];
}

async function downloadPages(choice) {
  await click(choice);
  return {
    html: await download("HTML page", "tangled-path.html"),
    wpt: await download("Web platform test", "tangled-path-wpt.html"),
  };
}

async function download(format, name) {
  await click(format);
  await click("Download");
  const file = path.join(folder, name);
  const text = await until(name, () => fs.existsSync(file) && fs.readFileSync(file, "utf8"));
  fs.rmSync(file);
  return text;
}

// Each page gets an address of its own, so that the one before it can't be taken for it.
async function open(page) {
  await visit(`/saved/${saved.push(page) - 1}`);
}

async function verdictOf(page) {
  await open(page);
  return tab.evaluate(`document.getElementById("result").textContent`);
}

async function resultsOf(page) {
  await open(page);
  const [names, failed] = await tab.evaluate("[names, failed]");
  assert.equal(new Set(names).size, names.length, "two subtests have the same name");
  return { subtests: names.length, failed };
}
