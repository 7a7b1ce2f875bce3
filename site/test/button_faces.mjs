#!/usr/bin/env node
// Checks that every point of every button's face belongs to that button: at rest, while it's held,
// and as it comes back up. A click or a hold is lost wherever one doesn't.
import assert from "node:assert/strict";
import { setTimeout as sleep } from "node:timers/promises";
import { open } from "./support/chromium.mjs";

// The next three run in the page.
function listButtons() {
  const front = [...document.querySelectorAll("dialog")].at(-1) ?? document;
  window.buttons = [...front.querySelectorAll("button:enabled")];
  return buttons.length;
}

// Notes the points of a button's face, from a pixel inside its edges, and returns its middle.
function measure(index) {
  window.button = buttons[index];
  button.scrollIntoView({ block: "center" });
  document.getAnimations().forEach((animation) => animation.cancel());
  const { x, y, width, height } = button.getBoundingClientRect();
  const radius = Math.min(parseFloat(getComputedStyle(button).borderTopLeftRadius), width / 2, height / 2);
  const offsets = (size) => [1, 2, 3, 5, 8].flatMap((inside) => [inside, size - inside]).concat(size / 2);
  const intoCorner = (offset, size) => Math.max(0, radius - Math.min(offset, size - offset));
  window.face = offsets(width)
    .flatMap((across) => offsets(height).map((down) => [across, down]))
    .filter(([across, down]) => Math.hypot(intoCorner(across, width), intoCorner(down, height)) <= Math.max(0, radius - 2))
    .map(([across, down]) => [x + across, y + down]);
  return [x + width / 2, y + height / 2];
}

// Looks at the start, the middle and the end of any movement.
function fault() {
  for (const part of [0, 0.5, 1]) {
    for (const animation of button.getAnimations({ subtree: true })) {
      if (animation instanceof CSSTransition) animation.currentTime = part * animation.effect.getTiming().duration;
    }

    if (face.some(([x, y]) => !button.contains(document.elementFromPoint(x, y)))) return button.ariaLabel ?? button.textContent;
  }
}

const tab = await open();
const wrong = new Set();

async function checkButtons(screen) {
  for (const [width, height] of [[1280, 800], [320, 568]]) {
    const mouse = await tab.usePointer("mouse", width, height);
    const count = await tab.run(`(${listButtons})()`);
    assert.ok(count > 0);
    for (let index = 0; index < count; index += 1) {
      const middle = await tab.run(`(${measure})(${index})`);
      const steps = { "at rest": () => {}, held: () => mouse.down(...middle), "let go": () => mouse.up(...middle) };
      for (const [when, step] of Object.entries(steps)) {
        await step();
        const name = await tab.run(`(${fault})()`);
        if (name) wrong.add(`${screen}: part of ${name} is dead when it's ${when}`);
      }
    }
  }
}

// The mouse's clicks are kept from the page, so that each screen stays as it is.
await tab.run(`addEventListener("click", (event) => event.isTrusted && event.stopPropagation(), true)`);
await tab.click("Mute");
await tab.run(`location.hash = "SGk.AwMBAVJALkUuLi4uLi4"`);
await tab.expectText("h2", "C1 Hi");
for (const key of "de") await tab.press(key);
await sleep(1000);
await checkButtons("The award");

await tab.pickTrack("Found Sound");
for (const key of "eez") await tab.press(key);
await checkButtons("The game");
await tab.click("Tracks");
await checkButtons("Tracks");
await tab.click("Delete C1");
await checkButtons("A question");
await tab.run(`[...document.querySelectorAll("button")].find((button) => button.textContent === "Cancel").click()`);
await tab.click("Remix C1");
await tab.expectText("h2", "Studio");
await checkButtons("The studio");

assert.equal(wrong.size, 0, [...wrong].join("\n"));
process.exit(0);
