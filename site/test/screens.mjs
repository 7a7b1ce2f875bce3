#!/usr/bin/env node
// Measures every track, and the studio, on screens from 568 by 320 and 320 by 568 up, at its most crowded. That's
// far more sizes than a page test could get through.
import assert from "node:assert/strict";
import { setTimeout as sleep } from "node:timers/promises";
import { open } from "./support/chromium.mjs";

// These are the least sizes, and those on each side of a change of layout.
const widths = [320, 361, 480, 567, 568, 577, 704, 705, 769, 896, 897, 1400];
const heights = [320, 360, 416, 417, 567, 568, 576, 577, 704, 705, 769, 897];
const everyScreen = widths.flatMap((width) => heights.map((height) => [width, height]))
  .filter(([width, height]) => width >= 568 || height >= 568);
const tightScreens = [[568, 320], [320, 568], [568, 568], [705, 577], [897, 577]];

const longestHint = "There's no way out from here. Undo 1000 moves. For gold, undo 1001 moves.";

// This runs in the page, and lists what's wrong there.
function faults() {
  const all = (selector) => [...document.querySelectorAll(selector)];
  const name = (element) => element.ariaLabel ?? (element.getAttribute("class") || element.textContent);
  const box = (element) => element.getBoundingClientRect();
  const found = [];

  const { scrollWidth, scrollHeight } = document.documentElement;
  if (scrollWidth > innerWidth || scrollHeight > innerHeight) found.push("the page scrolls");

  const controls = "input, select, button:not(.award *, .board *)";
  const parts = all(`.slab, .board, .news, .answer, .cassette, .unsaved strong, hgroup, .bank p, ${controls}`);
  for (const part of [...parts, ...all(".award, .award button")]) {
    const { left, top, right, bottom } = box(part);
    if (left < 0 || top < 0 || right > innerWidth || bottom > innerHeight) found.push(`${name(part)} is cut off`);
  }

  // The award may cover the room and the words around it, but no button.
  const pairs = [
    ...parts.flatMap((a, index) => parts.slice(0, index).map((b) => [a, b])),
    ...all(".award").flatMap((a) => all("button:not(.award *)").map((b) => [a, b])),
  ];
  for (const [a, b] of pairs) {
    const across = Math.min(box(a).right, box(b).right) - Math.max(box(a).left, box(b).left);
    const down = Math.min(box(a).bottom, box(b).bottom) - Math.max(box(a).top, box(b).top);
    if (across > 0.5 && down > 0.5) found.push(`${name(a)} covers ${name(b)}`);
  }

  // Shrinking something to nothing doesn't count as fitting it in.
  const leastSizes = all(".board").length > 0
    ? [[".board button", 24], [controls, 28]]
    : [[".floor", 18], [".cell rect", 15], ["button:not(.link)", 28]];
  for (const [selector, least] of leastSizes) {
    const { width, height } = all(selector).map(box).sort((a, b) => a.width * a.height - b.width * b.height)[0];
    if (Math.min(width, height) < least) found.push(`${selector} is ${Math.round(width)} by ${Math.round(height)}`);
  }

  return found;
}

const tab = await open();
const wrong = [];

async function measure(what, screens) {
  for (const [width, height] of screens) {
    // Chromium sometimes hangs if its own window is resized this often.
    const metrics = { width, height, deviceScaleFactor: 1, mobile: false, dontSetVisibleSize: true };
    await tab.send("Emulation.setDeviceMetricsOverride", metrics);
    const found = await tab.run(`(${faults})()`);
    if (found.length > 0) wrong.push(`${what}, at ${width} by ${height}: ${found.join(", ")}`);
  }
}

await tab.click("Mute");
await tab.click("Tracks");
const titles = await tab.run(`[...document.querySelectorAll(".name")].map((name) => name.textContent)`);
assert.equal(titles.length, 18);
await tab.pickTrack(titles[0]);

// Storage is filled to the last byte, so that the warning shows too.
const fillStorage = `for (let size = 1 << 23, filler = ""; size >= 1; size /= 2) {
  try { localStorage.filler = filler + "x".repeat(size); filler = localStorage.filler; } catch {}
}`;
await tab.run(fillStorage);
await tab.press("q");
await tab.expectText(".unsaved", "Your moves aren't being saved.");

// Buttons are larger on a touch screen.
for (const pointer of ["mouse", "finger"]) {
  await tab.send("Emulation.setTouchEmulationEnabled", { enabled: pointer === "finger" });
  for (const title of titles) {
    await tab.pickTrack(title);

    // Not every track can give the longest hint, so it's written in.
    await tab.run(`{
      const news = document.querySelector(".news");
      news.classList.add("urgent");
      news.append(${JSON.stringify(longestHint)});
    }`);

    // This one has the longest title and note.
    await measure(`${title} with a ${pointer}`, title === "The Long Way Home" ? everyScreen : tightScreens);
  }
}

// The last track's silver award is the tallest.
await tab.run("localStorage.clear()");
await tab.pickTrack(titles[0]);
await tab.pickTrack("Hidden Track");
for (const key of "dqd" + "q".repeat(15) + "eeed" + "e".repeat(9) + "q".repeat(8)) await tab.press(key);
await tab.expectText(".award h3", "Silver record");
await sleep(1000);
await measure("The award", everyScreen);

// This is the most crowded that side C can be: the largest room, tape, battery and title, and both warnings.
const widestTitle = "巻".repeat(24);
await tab.run(fillStorage);
await tab.press("z");
await tab.click("Tracks");
await tab.click("Remix B9");
await tab.enter("[aria-label=Title]", widestTitle);
await tab.enter(".sizes label:last-child select", "5");
await tab.expectText(".unsaved", "Your draft isn't being saved.Your moves aren't being saved.");
await tab.run(`document.querySelector(".answer").append("This browser can't keep the track. Its storage may be full.")`);
for (const pointer of ["mouse", "finger"]) {
  await tab.send("Emulation.setTouchEmulationEnabled", { enabled: pointer === "finger" });
  await measure(`The studio with a ${pointer}`, everyScreen);
}

await tab.run(`localStorage.removeItem("filler"); document.querySelector(".save").click()`);
await tab.expectText("h2", `C1 ${widestTitle}`);
await tab.run(`document.querySelector(".news").append(${JSON.stringify(longestHint)})`);
await measure("Side C", everyScreen);

assert.equal(wrong.length, 0, wrong.join("\n"));
process.exit(0);
