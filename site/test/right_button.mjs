#!/usr/bin/env node
// Holds the right mouse button on Play, and then the left. A page test can hold only the left.
import assert from "node:assert/strict";
import { setTimeout as sleep } from "node:timers/promises";
import { open } from "./support/chromium.mjs";

const tab = await open();
const mouse = await tab.usePointer("mouse", 1280, 800);
await tab.click("Mute");
await tab.pickTrack("Found Sound");

// Returns whether there's then a move to undo.
async function holdPlay(button) {
  const { x, y } = await tab.run(`document.querySelector("[aria-label=Play]").getBoundingClientRect().toJSON()`);
  await mouse.down(x + 20, y + 20, 1, button);
  await sleep(1000);
  await mouse.up(x + 20, y + 20, 1, button);
  return tab.run(`!document.querySelector(".tools button").disabled`);
}

assert.equal(await holdPlay("right"), false);
assert.equal(await holdPlay("left"), true);
process.exit(0);
