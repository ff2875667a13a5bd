// What the two exported pages should say, and ways to break the browser that they run in.
import assert from "node:assert/strict";
import { resultsOf, verdictOf } from "./site.mjs";

export const rules = ["nonzero", "evenodd"];

// Ways for a browser to fill wrongly, for withFill.
export const fills = {
  nothing: "",
  halfStrength: "this.globalAlpha = 0.5; fill(rule);",
  nearlyOpaque: "this.globalAlpha = 254 / 255; fill(rule);",
  gray: "this.fillStyle = 'gray'; fill(rule);",
  faintLeak: "fill(rule); this.globalAlpha = 1 / 255; flood();",
  everything: "flood();",
  alwaysNonzero: "fill('nonzero');",
  alwaysEvenOdd: "fill('evenodd');",
};

// `totals` is what the HTML page says after "PASS: ".
export async function expectPass({ html, wpt }, totals) {
  assert.equal(await verdictOf(html), `PASS: ${totals}`);
  assert.deepEqual(await resultsOf(wpt), { subtests: subtestsFor(totals), failed: [] });
}

// A pixel's subtest is named as the other page words its failure.
export async function expectFailures({ html, wpt }, failed, totals) {
  assert.equal(await verdictOf(html), failed.map(line => `FAIL: ${line}`).join("\n"));
  assert.deepEqual(await resultsOf(wpt), { subtests: subtestsFor(totals), failed });
}

// A web platform test has a subtest for each probe and each pixel, under each rule.
export function subtestsFor(totals) {
  const [, probes, pixels] = totals.match(/^(\d+) probes?, (\d+) pixels?/);
  return (Number(probes) + Number(pixels)) * rules.length;
}

export function underBothRules(failure) {
  return rules.map(rule => `${rule} fill() at pixel ${failure}`);
}

export function edited({ html, wpt }, from, to) {
  return { html: html.replace(from, to), wpt: wpt.replace(from, to) };
}

// The pages as they'd run in a browser that has this for the body of fill().
export function withFill(pages, body) {
  return edited(pages, "<script>", `<script>{
    const realFill = CanvasRenderingContext2D.prototype.fill;
    CanvasRenderingContext2D.prototype.fill = function (path, rule) {
      const fill = rule => realFill.call(this, path, rule);
      const flood = () => this.fillRect(-2000, -2000, 4000, 4000);
      ${body}
    };
  }</script><script>`);
}
