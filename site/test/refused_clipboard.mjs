#!/usr/bin/env node
// Shares a track in a browser that won't write to the clipboard. A page test's browser always will.
import assert from "node:assert/strict";
import { open } from "./support/chromium.mjs";

const tab = await open();
const link = `${await tab.run("location.href")}#SGk.AwMBAVJALkUuLi4uLi4`;
await tab.send("Browser.setPermission", { permission: { name: "clipboard-write" }, setting: "denied" });
await tab.run(`location.href = "${link}"`);
await tab.expectText("h2", "C1 Hi");
await tab.click("Tracks");
await tab.click("Share C1");
await tab.expectText(".share [role=status]", "This browser wouldn't copy the link, so select it and copy it yourself.");
assert.equal(await tab.run(`document.querySelector(".share textarea").value`), link);
process.exit(0);
