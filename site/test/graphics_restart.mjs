#!/usr/bin/env node
// After Chromium's graphics process crashes, the whole page comes back as it was. A page test
// can't cause that, so this drives the built site by the DevTools protocol.
import { spawn } from "node:child_process";
import { once } from "node:events";
import { mkdtempSync, readFile, rmSync } from "node:fs";
import { createServer } from "node:http";
import { tmpdir } from "node:os";
import { join } from "node:path";
import { setTimeout as sleep } from "node:timers/promises";

const server = createServer((request, response) => {
  const path = join(process.env.SITE, request.url === "/" ? "index.html" : request.url);
  const type = path.endsWith(".js") ? "text/javascript" : "text/html";
  readFile(path, (error, body) => {
    response.writeHead(error ? 404 : 200, { "content-type": type }).end(body);
  });
}).listen(0, "127.0.0.1");
await once(server, "listening");

const profile = mkdtempSync(join(tmpdir(), "graphics-restart-"));
const chromium = spawn(
  process.env.CHROME_PATH ?? process.env.CHROME ?? "chromium",
  ["--headless", "--no-sandbox", "--remote-debugging-pipe", `--user-data-dir=${profile}`],
  { stdio: ["ignore", "ignore", "ignore", "pipe", "pipe"], timeout: 240_000 },
);
const exited = once(chromium, "exit");

const replies = [];
let unread = "";
chromium.stdio[4].setEncoding("utf8").on("data", (text) => {
  const messages = (unread + text).split("\0");
  unread = messages.pop();
  for (const message of messages.map((each) => JSON.parse(each))) replies[message.id]?.(message);
});

async function send(method, params, sessionId) {
  chromium.stdio[3].write(JSON.stringify({ id: replies.length, method, params, sessionId }) + "\0");
  const reply = await Promise.race([new Promise((resolve) => replies.push(resolve)), exited]);
  if (!reply.result) throw new Error(`${method} failed: ${JSON.stringify(reply)}`);
  return reply.result;
}

async function waitUntil(what, condition) {
  const deadline = Date.now() + 40_000;
  while (!(await condition())) {
    if (Date.now() > deadline) throw new Error(`Gave up waiting until ${what}.`);
    await sleep(500);
  }
}

try {
  const { targetId } = await send("Target.createTarget", { url: "about:blank" });
  const { sessionId } = await send("Target.attachToTarget", { targetId, flatten: true });
  const tab = (method, params) => send(method, params, sessionId);
  const evaluate = async (expression) =>
    (await tab("Runtime.evaluate", { expression, awaitPromise: true })).result.value;
  const counts = () => evaluate(`document.querySelector(".score")?.textContent ?? ""`);
  const picture = async () => {
    for (let frame = 0; frame < 4; frame++) await evaluate("new Promise(requestAnimationFrame)");
    return (await tab("Page.captureScreenshot")).data;
  };

  const features = [{ name: "prefers-reduced-motion", value: "reduce" }];
  await tab("Emulation.setEmulatedMedia", { features });
  await tab("Page.navigate", { url: `http://127.0.0.1:${server.address().port}/` });
  await waitUntil("the page has opened", counts);
  for (const type of ["keyDown", "keyUp"]) {
    await tab("Input.dispatchKeyEvent", { type, key: "w", code: "KeyW" });
  }

  let before;
  await waitUntil("the views have settled", async () => before === (before = await picture()));
  await evaluate(`addEventListener("contextrestored", () => (window.restored += 1), true)`);
  for (let restart = 0; restart < 2; restart++) {
    await evaluate("window.restored = 0");
    await send("Browser.crashGpuProcess");
    await waitUntil("the browser can draw again", () => evaluate("window.restored >= 3"));
    await waitUntil("the page looks as it did", async () => (await picture()) === before);
  }

  if (!(await counts()).startsWith("1 leap, par 15" + "1 step")) throw new Error("The game changed.");
} finally {
  server.close().closeAllConnections();
  await send("Browser.close").catch(() => {});
  await exited;
  rmSync(profile, { recursive: true, force: true, maxRetries: 10 });
}
