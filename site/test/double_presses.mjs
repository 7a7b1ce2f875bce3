#!/usr/bin/env node
// Uncovers each kind of control with the first half of a double click or tap, and expects the second
// half to change nothing. Which controls lie under a dialog's buttons depends on the screen, so this
// moves a Close button over each in turn, which a page test can't do.
import assert from "node:assert/strict";
import { setTimeout as sleep } from "node:timers/promises";
import { open } from "./support/chromium.mjs";

// The next three run in the page. This gives one control of each kind, with a point on it.
function controls() {
  const kinds = new Map();
  for (const control of document.querySelectorAll("main :is(button, input, select, svg[role=img]):not(:disabled)")) {
    const { x, y, width, height } = control.getBoundingClientRect();
    const kind = `${control.tagName} ${control.getAttribute("class") ?? ""}`.replace(/ (step-\w+|back)/, "");
    kinds.set(kind, [Math.round(x + width / 2), Math.round(y + height / 2)]);
  }

  return [...kinds];
}

function moveCloseTo(x, y) {
  document.getAnimations().forEach((animation) => animation.cancel());
  document.querySelector("dialog button").style.cssText = `position: fixed; left: ${x - 20}px; top: ${y - 15}px`;
}

function state() {
  const { activeElement, body } = document;
  return JSON.stringify({
    saved: { ...localStorage },
    words: body.innerText,
    focus: activeElement.ariaLabel ?? activeElement.tagName,
    isListOpen: document.querySelector("select:open") !== null,
  });
}

const tab = await open();
const wrong = [];

// A drag is held for long enough to wind, and goes far enough to swipe, or to turn the pencil.
async function press(pointer, [x, y], count, isDrag) {
  await pointer.down(x, y, count);
  if (isDrag) {
    await sleep(450);
    for (const across of [20, 60, 120]) await pointer.move(x - across, y - across / 2, count);

    // A finger that lifts while it's moving flings the page, and the next tap only stops that.
    await sleep(150);
  }

  await pointer.up(x, y, count);
}

// Returns whether the second half changed anything.
async function doublePress(pointer, point, isDrag) {
  await tab.click("How to play");
  await tab.run(`(${moveCloseTo})(${point})`);
  const start = Date.now();
  await press(pointer, point, 1, false);
  while (await tab.run(`document.querySelector("dialog") !== null`)) await sleep(10);
  const before = await tab.run(`(${state})()`);

  // On a busy machine the moment may have passed.
  const isTooLate = Date.now() - start > 250;
  if (!isTooLate) await press(pointer, point, 2, isDrag);
  await sleep(50);
  const after = await tab.run(`(${state})()`);
  await tab.run("document.activeElement.blur()");
  await sleep(500);
  return isTooLate ? doublePress(pointer, point, isDrag) : after !== before;
}

async function tryEachControl(screen) {
  for (const [name, width, height] of [["mouse", 1280, 800], ["finger", 390, 844]]) {
    const pointer = await tab.usePointer(name, width, height);
    const found = await tab.run(`(${controls})()`);
    assert.ok(found.length >= 5);
    for (const [kind, point] of found) {
      // To the mouse, a drag that comes back is a click too.
      for (const isDrag of name === "mouse" ? [true] : [false, true]) {
        if (await doublePress(pointer, point, isDrag)) wrong.push(`${screen}: a ${name} acts on ${kind}`);
      }
    }
  }
}

await tab.click("Mute");
await tab.pickTrack("Found Sound");
await tryEachControl("The game");
await tab.click("Tracks");
await tab.run(`document.querySelector(".side-c .primary").click()`);
await tab.expectText("h2", "Studio");
await tryEachControl("The studio");

assert.equal(wrong.length, 0, [...new Set(wrong)].join("\n"));
process.exit(0);
