#!/usr/bin/env node
// Adds a track and earns a record in the built site, kills Chromium, and looks for both in a new one.
// A page test can't do this, since it's the browser's own delay in writing to disk that loses things.
import { setTimeout as sleep } from "node:timers/promises";
import { crash, open } from "./support/chromium.mjs";

const before = await open();
await before.run(`location.hash = "SGk.AwMBAVJALkUuLi4uLi4"`);
await before.expectText("h2", "C1 Hi");
await before.pickTrack("Press Play");
for (const key of "ddweeeeeeee") await before.press(key);
await before.expectText(".award h3", "Gold record!");
await sleep(3000);
await crash();

const after = await open();
await after.click("Tracks");
await after.expectText(".summary", "1 of 18 escaped, 1 gold");
await after.expectText(".side-c .name", "Hi");
process.exit(0);
