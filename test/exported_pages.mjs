#!/usr/bin/env node
// Gives the built site a scribble of the largest size, downloads the two pages that it exports, and
// runs them in Chromium. So thousands of answers are compared with a renderer that isn't ours.
import assert from "node:assert/strict";
import { once } from "node:events";
import fs from "node:fs";
import http from "node:http";
import os from "node:os";
import path from "node:path";
import { launch, until } from "./support/chromium.mjs";

// This stands in for testharness.js, and has only what the export uses.
const harness = `
  var passed = 0, failed = 0;
  function assert_equals(a, b) { if (a !== b) throw new Error(); }
  function test(body) { try { body(); passed++; } catch { failed++; } }`;

const folder = fs.mkdtempSync(path.join(os.tmpdir(), "tangle-"));
const server = http.createServer(serve).listen(0, "127.0.0.1");
await once(server, "listening");
const origin = `http://127.0.0.1:${server.address().port}`;
const tab = await launch(path.join(folder, "profile"));
try {
  await checkExports();
} finally {
  await tab.close();
  server.close();
  await fs.promises.rm(folder, { recursive: true, force: true, maxRetries: 10 });
}

async function checkExports() {
  await tab.send("Page.setDownloadBehavior", { behavior: "allow", downloadPath: folder });
  await visit(`/index.html#${scribble(200)}`);
  await until("the scribble", () => tab.evaluate(`document.querySelectorAll(".node").length === 200`));
  await click("Export test");
  const page = await download("HTML page", "tangled-path.html");
  await download("Web platform test", "tangled-path-wpt.html");

  const probes = page.split("\n").filter(line => /"winding"/.test(line) && !/delicate/.test(line));
  assert.ok(probes.length > 3000, `only ${probes.length} probes`);
  assert.equal(await verdictOf("tangled-path.html"), `PASS: ${probes.length} probes`);
  await visit("/saved/tangled-path-wpt.html");
  assert.deepEqual(await tab.evaluate("[passed, failed]"), [2 * probes.length, 0]);

  // A page that couldn't fail would pass the checks above too.
  fs.writeFileSync(path.join(folder, "wrong.html"), page.replace('"evenodd": false', '"evenodd": true'));
  assert.match(await verdictOf("wrong.html"), /^FAIL: evenodd at \S+ \S+ should be true$/);
}

// The link for a polygon of random corners, which are the same on every run.
function scribble(corners) {
  let seed = 1;
  const below = limit => (seed = seed * 48271 % 2147483647) % limit;
  return `16_M${Array.from({ length: corners }, () => `${below(641)}_${below(481)}`).join("_L")}_Z`;
}

function serve({ url }, response) {
  if (url.startsWith("/resources/")) return response.end(harness);
  const file = url.startsWith("/saved/") ? path.join(folder, path.basename(url)) : path.join(process.env.SITE, url);
  if (!fs.existsSync(file)) return response.writeHead(404).end();
  response.setHeader("content-type", url.endsWith(".js") ? "text/javascript" : "text/html");
  response.end(fs.readFileSync(file));
}

async function visit(address) {
  await tab.send("Page.navigate", { url: origin + address });
  const hasLoaded = `location.pathname === "${address.split("#")[0]}" && document.readyState === "complete"`;
  await until(address, () => tab.evaluate(hasLoaded));
}

function click(label) {
  return until(label, () => tab.evaluate(`{
    const button = [...document.querySelectorAll("button")].find(it => it.textContent === "${label}");
    button?.click();
    Boolean(button);
  }`));
}

async function download(format, name) {
  await click(format);
  await click("Download");
  const file = path.join(folder, name);
  return until(name, () => fs.existsSync(file) && fs.readFileSync(file, "utf8"));
}

async function verdictOf(name) {
  await visit(`/saved/${name}`);
  return tab.evaluate(`document.getElementById("result").textContent`);
}
