#!/usr/bin/env node
// Reads the room from Chromium's accessibility tree, which is all that a screen reader gets.
import assert from "node:assert/strict";
import { open } from "./support/chromium.mjs";

const tab = await open();

// The room's squares by row and column, counting from 1, and all that's read out unasked.
async function listen() {
  const { nodes } = await tab.send("Accessibility.getFullAXTree");
  const children = (node) => node.childIds.flatMap((id) => nodes.filter((child) => child.nodeId === id));
  const within = (node, role) => children(node)
    .flatMap((child) => (child.role?.value === role && !child.ignored ? [child] : within(child, role)));
  const rows = within(nodes[0], "row").map((row) => within(row, "cell").map((cell) => cell.name.value));
  const unasked = nodes.filter((node) => node.properties?.some(({ name }) => name === "live"))
    .flatMap((node) => within(node, "StaticText").map((text) => text.name.value));
  return { rows, unasked, at: (row, column) => rows[row - 1]?.[column - 1] };
}

await tab.click("Mute");
await tab.pickTrack("Be Kind, Rewind");
const before = await listen();
assert.equal(before.at(4, 4), "robot on floor");
assert.equal(before.at(2, 7), "crate on floor");
assert.equal(before.at(2, 8), "plate");
assert.equal(before.at(6, 2), "shut gate");
assert.equal(before.at(6, 1), "exit");
assert.deepEqual(before.rows.map((row) => row.length), Array(7).fill(9));

for (const key of "dweee") await tab.press(key);
const after = await listen();
assert.equal(after.at(4, 4), "floor");
assert.equal(after.at(2, 7), "robot on floor");
assert.equal(after.at(2, 8), "crate on plate");
assert.equal(after.at(6, 2), "open gate");
assert.deepEqual(after.unasked, ["Played right, and pushed a crate."]);
process.exit(0);
