// Serves the built site to a real Chromium, for the scripts that need more than a page test can do.
import { spawn } from "node:child_process";
import { once } from "node:events";
import { mkdtempSync, readFileSync, rmSync } from "node:fs";
import { createServer } from "node:http";
import { tmpdir } from "node:os";
import { extname, join } from "node:path";
import { setTimeout as sleep } from "node:timers/promises";

const { SITE, CHROME_PATH } = process.env;
const types = { ".html": "text/html", ".js": "text/javascript", ".svg": "image/svg+xml" };
const profile = mkdtempSync(join(tmpdir(), "chromium-"));
let chromium;

function kill() {
  try { process.kill(-chromium.pid, "SIGKILL"); } catch { /* It has gone already. */ }
}

process.on("exit", () => {
  kill();
  rmSync(profile, { recursive: true, force: true, maxRetries: 10 });
});
setTimeout(() => { throw new Error("Chromium didn't answer in time."); }, 300_000);

const server = createServer((request, response) => {
  const file = request.url === "/" ? "index.html" : request.url;
  try {
    const body = readFileSync(join(SITE, file));
    response.writeHead(200, { "content-type": types[extname(file)] ?? "text/plain" }).end(body);
  } catch {
    response.writeHead(404).end();
  }
}).listen(0, "127.0.0.1");

export async function crash() {
  kill();
  await once(chromium, "exit");
}

// Opens the game in a new Chromium, which has the last one's profile.
export async function open() {
  const flags = ["--headless", "--no-sandbox", "--remote-debugging-port=0", `--user-data-dir=${profile}`];
  chromium = spawn(CHROME_PATH ?? "chromium", [...flags, "about:blank"], { detached: true });
  let log = "";
  chromium.stderr.on("data", (text) => { log += text; });
  while (!/ws:\/\/\S+?\//.test(log)) await sleep(50);

  const address = `http://${log.match(/ws:\/\/(\S+?)\//)[1]}/json/new`;
  const tab = await (await fetch(address, { method: "PUT" })).json();
  const socket = new WebSocket(tab.webSocketDebuggerUrl);
  await once(socket, "open");

  // No events are subscribed to, so the next message is always the answer.
  async function send(method, params) {
    socket.send(JSON.stringify({ id: 1, method, params }));
    const [message] = await once(socket, "message");
    return JSON.parse(message.data).result;
  }

  async function run(expression) {
    return (await send("Runtime.evaluate", { expression, awaitPromise: true, returnByValue: true }))?.result.value;
  }

  async function expectText(selector, wanted) {
    let text;
    for (let tries = 0; tries < 200 && text !== wanted; tries += 1) {
      await sleep(100);
      text = await run(`document.querySelector("${selector}")?.textContent`);
    }
    if (text !== wanted) throw new Error(`${selector} says "${text}", and not "${wanted}".`);
  }

  // `key` is what the key types, and `code` is its place, named as on a US keyboard.
  const press = (key, code, modifiers) => send("Input.dispatchKeyEvent", { type: "keyDown", key, code, modifiers });
  const click = (label) => run(`document.querySelector("[aria-label='${label}']").click()`);
  const label = (selector) => run(`document.querySelector("${selector}").ariaLabel`);

  // Sets a text field or a select.
  const enter = (selector, value) => run(`{
    const field = document.querySelector("${selector}");
    field.value = ${JSON.stringify(value)};
    for (const type of ["input", "change"]) field.dispatchEvent(new Event(type, { bubbles: true }));
  }`);

  async function pickTrack(title) {
    await click("Tracks");
    await run(`[...document.querySelectorAll(".name")].find((name) => name.textContent === "${title}").click()`);
    await expectText(".title", title);
  }

  // `clickCount` is 2 for the second half of a double click. The browser counts taps for itself.
  const mouseEvent = (type) => (x, y, clickCount = 1, button = "left") =>
    send("Input.dispatchMouseEvent", { type, x, y, button, clickCount });
  const touchEvent = (type) => (x, y) =>
    send("Input.dispatchTouchEvent", { type, touchPoints: type === "touchEnd" ? [] : [{ x, y }] });
  const pointers = {
    mouse: { down: mouseEvent("mousePressed"), move: mouseEvent("mouseMoved"), up: mouseEvent("mouseReleased") },
    finger: { down: touchEvent("touchStart"), move: touchEvent("touchMove"), up: touchEvent("touchEnd") },
  };

  // Returns the "mouse" or the "finger", on a screen of this size.
  async function usePointer(name, width, height) {
    await send("Emulation.setDeviceMetricsOverride", { width, height, deviceScaleFactor: 1, mobile: false });
    await send("Emulation.setTouchEmulationEnabled", { enabled: name === "finger" });
    return pointers[name];
  }

  await send("Page.navigate", { url: `http://127.0.0.1:${server.address().port}/` });
  await expectText("h2", "A1 Press Play");
  return { send, run, expectText, press, click, label, enter, pickTrack, usePointer };
}
