#!/usr/bin/env node
// Plays with other keyboard layouts. A page test can't, since it has no say in a key's place.
import assert from "node:assert/strict";
import { open } from "./support/chromium.mjs";

const tab = await open();
await tab.click("Mute");
await tab.pickTrack("Found Sound");

async function expectHead(layout, key, code, cell) {
  await tab.press(key, code);
  const tape = `The tape reads down, up, right, right. The head is on cell ${cell}.`;
  assert.equal(await tab.label(".cassette"), tape, `${layout}: ${key} at ${code} should lead to cell ${cell}`);
}

await expectHead("Russian", "у", "KeyE", 2);
await expectHead("Russian", "я", "KeyZ", 1);
await expectHead("Greek", ";", "KeyQ", 4);
await expectHead("French", "z", "KeyW", 1);
process.exit(0);
