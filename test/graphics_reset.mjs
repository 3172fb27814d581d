#!/usr/bin/env node
// Crashes Chromium's graphics process, which wipes every canvas, and checks that the page comes
// back looking just as it did. A page test can't do that, so this drives the browser by DevTools.
import assert from "node:assert/strict";
import { spawn } from "node:child_process";
import { once } from "node:events";
import { mkdir, mkdtemp, readFile, rm, writeFile } from "node:fs/promises";
import { createServer } from "node:http";
import { tmpdir } from "node:os";
import { extname, join } from "node:path";
import { setTimeout as sleep } from "node:timers/promises";

const { SITE, CHROME = "chromium", CHROME_PATH = CHROME } = process.env;
const types = { ".html": "text/html", ".js": "text/javascript", ".css": "text/css" };

const server = createServer(async (request, response) => {
  const path = request.url === "/" ? "/index.html" : request.url;
  const body = await readFile(join(SITE, path)).catch(() => null);
  response.writeHead(body ? 200 : 404, { "content-type": types[extname(path)] ?? "" }).end(body);
}).listen(0, "127.0.0.1");
await once(server, "listening");

// The canvases have to be drawn by the graphics process. With reduced motion, the picture is still.
const profile = await mkdtemp(join(tmpdir(), "wet-floor-"));
const flags = `--headless --no-sandbox --remote-debugging-pipe --force-prefers-reduced-motion
  --enable-gpu --use-angle=swiftshader --enable-unsafe-swiftshader --ignore-gpu-blocklist
  --enable-gpu-rasterization --disable-gpu-process-crash-limit`.split(/\s+/);
const browser = spawn(CHROME_PATH, [...flags, `--user-data-dir=${profile}`], {
  stdio: ["ignore", "ignore", "ignore", "pipe", "pipe"],
  timeout: 300_000,
});

const replies = new Map();
let sessionId, unread = "";

browser.stdio[4].setEncoding("utf8").on("data", (chunk) => {
  const messages = (unread + chunk).split("\0");
  unread = messages.pop();
  for (const reply of messages.map((text) => JSON.parse(text))) replies.get(reply.id)?.(reply);
});

const exited = once(browser, "exit");

async function send(method, params = {}) {
  const id = replies.size + 1;
  const reply = new Promise((resolve) => replies.set(id, resolve));
  const session = method.startsWith("Browser.") ? {} : { sessionId };
  browser.stdio[3].write(JSON.stringify({ id, method, params, ...session }) + "\0");
  const { result, error } = await Promise.race([reply, exited.then(() => ({ error: "It quit." }))]);
  assert.ok(result && !result.exceptionDetails, `${method}: ${JSON.stringify(error ?? result)}`);
  return result;
}

async function evaluate(expression) {
  return (await send("Runtime.evaluate", { expression, awaitPromise: true })).result.value;
}

async function until(expression) {
  for (let tries = 0; !(await evaluate(expression)); tries++) {
    assert.ok(tries < 600, `Gave up waiting for ${expression}`);
    await sleep(100);
  }
}

// The page gets a second to settle, and a few frames however slow the machine is.
async function look() {
  await sleep(1000);
  for (let frame = 0; frame < 5; frame++) await evaluate("new Promise(requestAnimationFrame)");
  const { data } = await send("Page.captureScreenshot");
  return { picture: data, save: await evaluate("JSON.stringify(localStorage)") };
}

async function resetGraphics() {
  await evaluate(`
    window.wiped = new Set(document.querySelectorAll("canvas"));
    for (const canvas of wiped) canvas.oncontextrestored = () => wiped.delete(canvas);
  `);
  await send("Browser.crashGpuProcess");
  await until("wiped.size === 0");
}

// The most that any pixel's red, green or blue differs by. It's run in the browser, to read PNGs.
async function difference(...pictures) {
  const [first, second] = await Promise.all(pictures.map(async (picture) => {
    const bytes = Uint8Array.from(atob(picture), (letter) => letter.charCodeAt(0));
    const image = await createImageBitmap(new Blob([bytes]));
    const canvas = new OffscreenCanvas(image.width, image.height);
    const pen = canvas.getContext("2d", { willReadFrequently: true });
    pen.drawImage(image, 0, 0);
    return pen.getImageData(0, 0, image.width, image.height).data;
  }));
  return first.reduce((most, level, i) => Math.max(most, Math.abs(level - second[i])), 0);
}

// On a busy machine, Chromium can shade the same shape's edge a level or two differently, of 255.
const rounding = 4;

async function expectToLookLike(before, name) {
  const after = await look();
  assert.equal(after.save, before.save);
  const levels = await evaluate(`(${difference})("${before.picture}", "${after.picture}")`);
  if (levels <= rounding) return;
  await mkdir("tmp/screenshots", { recursive: true });
  await writeFile(`tmp/screenshots/${name}_before.png`, before.picture, "base64");
  await writeFile(`tmp/screenshots/${name}_after.png`, after.picture, "base64");
  console.error(`The page looks different after a reset. See tmp/screenshots/${name}_after.png.`);
  process.exitCode = 1;
}

async function resize(width, height) {
  const screen = { width, height, deviceScaleFactor: 1, mobile: false };
  await send("Emulation.setDeviceMetricsOverride", screen);
}

// Loads the page afresh, and clicks the buttons that have these labels.
async function open(...labels) {
  await resize(1280, 800);
  await send("Page.navigate", { url: `http://127.0.0.1:${server.address().port}/` });
  await until(`window.wiped === undefined && document.querySelector("#scene") !== null`);
  for (const label of labels) {
    const button = `[...document.querySelectorAll("button")]
      .find((it) => it.innerText.trim() === "${label}")`;
    await until(`${button} !== undefined`);
    await evaluate(`${button}.click()`);
  }

  return await look();
}

try {
  const { targetId } = await send("Target.createTarget", { url: "about:blank" });
  ({ sessionId } = await send("Target.attachToTarget", { targetId, flatten: true }));

  const house = await open();
  for (const name of ["house", "house_again"]) {
    await resetGraphics();
    await expectToLookLike(house, name);
  }

  // A narrow window hides the legend.
  await resize(800, 600);
  await resetGraphics();
  await resize(1280, 800);
  await expectToLookLike(house, "hidden_legend");

  const help = await open("How to play");
  await resetGraphics();
  await expectToLookLike(help, "help");

  // It's the floor of this game that comes back, and not the one that the page began with.
  const laterGame = await open("New game", "Today's house");
  await resetGraphics();
  await expectToLookLike(laterGame, "later_game");
} finally {
  browser.kill();
  server.close();
  await exited;
  await rm(profile, { recursive: true, force: true, maxRetries: 5 });
}
