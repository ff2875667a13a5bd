// Serves the built site to Chromium, downloads the pages that it exports, and runs them there.
import assert from "node:assert/strict";
import { once } from "node:events";
import fs from "node:fs";
import http from "node:http";
import os from "node:os";
import path from "node:path";
import { launch, until } from "./chromium.mjs";

// This stands in for testharness.js, and has only what the export uses.
const harness = `
  var names = [], failed = [];
  function assert_equals(a, b) { if (a !== b) throw new Error(); }
  function test(body, name) { names.push(name); try { body(); } catch { failed.push(name); } }`;

const saved = [];

// `run` sets these before the first check.
let folder, origin;
export let tab;

export async function run(checks) {
  folder = fs.mkdtempSync(path.join(os.tmpdir(), "tangle-"));
  const server = http.createServer(serve).listen(0, "127.0.0.1");
  await once(server, "listening");
  origin = `http://127.0.0.1:${server.address().port}`;
  tab = await launch(path.join(folder, "profile"));
  try {
    await tab.send("Page.enable");
    await tab.send("Page.setDownloadBehavior", { behavior: "allow", downloadPath: folder });
    for (const check of checks) await check();
  } finally {
    await tab.close();
    server.close();
    await fs.promises.rm(folder, { recursive: true, force: true, maxRetries: 10 });
  }
}

// Loads the site with this path data, and leaves the export dialog open at Original. That quotes
// the data, which shows that it has replaced the first example.
export async function openDrawing(data, { steps = 16, point = "" } = {}) {
  await open("");
  await visit(`/index.html#pasted_${steps}_${data.replaceAll(" ", "_")}_end`);
  await click("Export test");
  await click("Original");
  const hasOpened = text => text?.includes(data) || text?.includes("no file for the original");
  await until("the drawing", async () => hasOpened(await tab.evaluate(`document.querySelector("dialog")?.textContent`)));
  await tab.evaluate(`document.getElementById("reported-point").focus()`);
  await tab.send("Input.insertText", { text: point });
}

export async function flattenedPages(data, options) {
  await openDrawing(data, options);
  return downloadPages("Flattened");
}

export async function originalPages(data, options) {
  await openDrawing(data, options);
  return downloadPages("Original");
}

export async function pagesOfBoth(data, options) {
  await openDrawing(data, options);
  return [await downloadPages("Flattened"), await downloadPages("Original")];
}

export async function downloadPages(choice) {
  await click(choice);
  return {
    html: await download("HTML page", "tangled-path.html"),
    wpt: await download("Web platform test", "tangled-path-wpt.html"),
  };
}

export async function verdictOf(page) {
  await open(page);
  return tab.evaluate(`document.getElementById("result").textContent`);
}

export async function resultsOf(page) {
  await open(page);
  const [names, failed] = await tab.evaluate("[names, failed]");
  assert.equal(new Set(names).size, names.length, "two subtests have the same name");
  return { subtests: names.length, failed };
}

function serve({ url }, response) {
  if (url.startsWith("/resources/")) return response.end(harness);
  response.setHeader("content-type", url.endsWith(".js") ? "text/javascript" : "text/html");
  if (url.startsWith("/saved/")) return response.end(saved[path.basename(url)]);
  const file = path.join(process.env.SITE, url);
  if (!fs.existsSync(file)) return response.writeHead(404).end();
  response.end(fs.readFileSync(file));
}

async function visit(address) {
  await tab.send("Page.navigate", { url: origin + address });
  const hasLoaded = `location.pathname === "${address.split("#")[0]}" && document.readyState === "complete"`;
  await until(address, () => tab.evaluate(hasLoaded));
}

function click(label) {
  return until(label, () => tab.evaluate(`{
    const button = [...document.querySelectorAll("button")].find(it => it.textContent === "${label}");
    button?.click();
    Boolean(button);
  }`));
}

async function download(format, name) {
  await click(format);
  await click("Download");
  const file = path.join(folder, name);
  const text = await until(name, () => fs.existsSync(file) && fs.readFileSync(file, "utf8"));
  fs.rmSync(file);
  return text;
}

// Each page gets an address of its own, so that the one before it can't be taken for it.
async function open(page) {
  await visit(`/saved/${saved.push(page) - 1}`);
}
