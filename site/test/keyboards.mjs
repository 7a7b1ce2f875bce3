#!/usr/bin/env node
// Plays with other keyboard layouts. A page test can't, since it has no say in a key's place.
import assert from "node:assert/strict";
import { open } from "./support/chromium.mjs";

const tab = await open();
await tab.click("Mute");
await tab.pickTrack("Found Sound");

async function expectHead(layout, key, code, cell) {
  await tab.press(key, code);
  const tape = `The tape reads down, up, right, right. The head is on cell ${cell}.`;
  assert.equal(await tab.label(".cassette"), tape, `${layout}: ${key} at ${code} should lead to cell ${cell}`);
}

await expectHead("Russian", "у", "KeyE", 2);
await expectHead("Russian", "я", "KeyZ", 1);
await expectHead("Greek", ";", "KeyQ", 4);
await expectHead("French", "z", "KeyW", 1);

// What each layout types in the places of a US keyboard's letters. A ◌ is a dead key.
const places = "QWERTYUIOPASDFGHJKLZXCVBNM";
const layouts = {
  Russian: "йцукенгшщзфывапролдячсмить",
  Greek: ";ςερτυθιοπασδφγηξκλζχψωβνμ",
  Hebrew: "/'קראטוןםפשדגכעיחלךזסבהנמצ",
  French: "azertyuiopqsdfghjklwxcvbn,",
  Bépo: "bépoè◌vdljauie,ctsràyx.k'q",
  Dvorak: "',.pyfgcrlaoeuidhtn;qjkxbm",
  "German with Caps Lock": "QWERTZUIOPASDFGHJKLYXCVBNM",
};
const held = {
  nothing: {},
  Alt: { altKey: true },
  Ctrl: { ctrlKey: true },
  Shift: { shiftKey: true },
  "Ctrl and Shift": { ctrlKey: true, shiftKey: true },
};

// What a key does in a game where every order has a different effect, and whether it's left for
// the browser to act on.
async function effectOf(key, code, modifiers = {}) {
  const events = [...[..."reeez"].map((key) => ({ key })), { key, code, ...modifiers }];
  return tab.run(`(async () => {
    let isLeftToBrowser;
    for (const init of ${JSON.stringify(events)}) {
      const event = new KeyboardEvent("keydown", { bubbles: true, cancelable: true, ...init });
      isLeftToBrowser = document.querySelector(".page").dispatchEvent(event);
      await null;
    }
    const news = document.querySelector(".news.urgent") ? "a hint" : document.querySelector(".news").textContent;
    return [document.querySelector(".cassette").ariaLabel, news, isLeftToBrowser].join(" | ");
  })()`);
}

for (const [holding, modifiers] of Object.entries(held)) {
  const english = {};
  for (const letter of places) english[letter] = await effectOf(letter.toLowerCase(), `Key${letter}`, modifiers);

  // Ten letters have an order each, and the rest do nothing.
  if (holding === "nothing") assert.equal(new Set(Object.values(english)).size, 11);

  for (const [layout, typed] of Object.entries(layouts)) {
    for (const [index, key] of [...typed].entries()) {
      const letter = /[a-z]/i.test(key) ? key.toUpperCase() : places[index];
      const effect = await effectOf(key === "◌" ? "Dead" : key, `Key${places[index]}`, modifiers);
      assert.equal(effect, english[letter], `${layout}, holding ${holding}: ${key} should act as ${letter}`);
    }
  }
}

// A key that's in no letter's place is no letter.
assert.equal(await effectOf("ж", "Semicolon"), await effectOf("x", "KeyX"));
process.exit(0);
