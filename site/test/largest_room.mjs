#!/usr/bin/env node
// Checks the largest room on a real clock, and times how long the page stalls.
import assert from "node:assert/strict";
import { setTimeout as sleep } from "node:timers/promises";
import { open } from "./support/chromium.mjs";

const tab = await open();
const press = (selector) => tab.run(`document.querySelector("${selector}").click()`);
const answer = () => tab.run(`document.querySelector(".answer").textContent`);

async function paint(brush, ...squares) {
  await tab.click(brush);
  for (const [row, column] of squares) await press(`#square-${column - 1}-${row - 1}`);
}

await tab.click("Tracks");
await press(".side-c .primary");
for (const [index, size] of ["10", "7", "6", "5"].entries()) {
  await tab.enter(`.sizes label:nth-child(${index + 1}) select`, size);
}

await paint("Robot", [1, 1]);
await paint("Crate", [4, 3], [4, 4], [4, 5], [4, 6]);
await paint("Exit", [7, 10]);
await paint("Wall", [6, 10], [7, 9]);

const began = Date.now();
let longestStall = 0;
await press(".check");
for (let asked = began; (await answer()) === "Checking…"; asked = Date.now()) {
  await sleep(10);
  longestStall = Math.max(longestStall, Date.now() - asked);
}

const took = Date.now() - began;
console.log(`The check took ${took} ms, and the page stalled for at most ${longestStall} ms.`);
assert.equal(await answer(), "This room is too big to check.");
assert.ok(took < 30_000 && longestStall < took / 2);

await press(".check");
await paint("Floor", [6, 10], [7, 9]);
assert.equal(await tab.label("#square-9-5"), "Row 6, column 10: floor");
await sleep(took + 1000);
assert.equal(await answer(), "");
process.exit(0);
