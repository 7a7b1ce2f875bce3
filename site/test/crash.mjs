#!/usr/bin/env node
// Earns a record in the built site, kills Chromium, and looks for the record in a new one. A page
// test can't do this, since it's the browser's own delay in writing to disk that loses things.
import { spawn } from "node:child_process";
import { once } from "node:events";
import { mkdtempSync, readFileSync, rmSync } from "node:fs";
import { createServer } from "node:http";
import { tmpdir } from "node:os";
import { extname, join } from "node:path";
import { setTimeout as sleep } from "node:timers/promises";

const { SITE, CHROME_PATH } = process.env;
const types = { ".html": "text/html", ".js": "text/javascript", ".svg": "image/svg+xml" };
const profile = mkdtempSync(join(tmpdir(), "crash-"));
let chromium;

function kill() {
  try { process.kill(-chromium.pid, "SIGKILL"); } catch { /* It has gone already. */ }
}

process.on("exit", () => {
  kill();
  rmSync(profile, { recursive: true, force: true, maxRetries: 10 });
});
setTimeout(() => { throw new Error("Chromium didn't answer in time."); }, 120_000);

const server = createServer((request, response) => {
  const file = request.url === "/" ? "index.html" : request.url;
  try {
    const body = readFileSync(join(SITE, file));
    response.writeHead(200, { "content-type": types[extname(file)] ?? "text/plain" }).end(body);
  } catch {
    response.writeHead(404).end();
  }
}).listen(0, "127.0.0.1");

// Opens the game in a new Chromium, which has the last one's profile.
async function open() {
  const flags = ["--headless", "--no-sandbox", "--remote-debugging-port=0", `--user-data-dir=${profile}`];
  chromium = spawn(CHROME_PATH ?? "chromium", [...flags, "about:blank"], { detached: true });
  let log = "";
  chromium.stderr.on("data", (text) => { log += text; });
  while (!/ws:\/\/\S+?\//.test(log)) await sleep(50);

  const address = `http://${log.match(/ws:\/\/(\S+?)\//)[1]}/json/new`;
  const tab = await (await fetch(address, { method: "PUT" })).json();
  const socket = new WebSocket(tab.webSocketDebuggerUrl);
  await once(socket, "open");

  // No events are subscribed to, so the next message is always the answer.
  async function send(method, params) {
    socket.send(JSON.stringify({ id: 1, method, params }));
    const [message] = await once(socket, "message");
    return JSON.parse(message.data).result;
  }

  const run = async (expression) => (await send("Runtime.evaluate", { expression }))?.result.value;
  async function expectText(selector, wanted) {
    let text;
    for (let tries = 0; tries < 200 && text !== wanted; tries += 1) {
      await sleep(100);
      text = await run(`document.querySelector("${selector}")?.textContent`);
    }
    if (text !== wanted) throw new Error(`${selector} says "${text}", and not "${wanted}".`);
  }

  await send("Page.navigate", { url: `http://127.0.0.1:${server.address().port}/` });
  await expectText("h2", "A1 Press Play");
  return { send, run, expectText };
}

const before = await open();
for (const key of "ddweeeeeeee") await before.send("Input.dispatchKeyEvent", { type: "keyDown", key });
await before.expectText(".award h3", "Gold record!");
await sleep(3000);
kill();
await once(chromium, "exit");

const after = await open();
await after.run(`document.querySelector("[aria-label=Tracks]").click()`);
await after.expectText(".summary", "1 of 18 escaped, 1 gold");
process.exit(0);
