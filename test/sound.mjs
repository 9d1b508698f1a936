#!/usr/bin/env node
// Has Chromium suspend the game's sound, which a page test has no way to do.
import assert from "node:assert/strict";
import { setTimeout as sleep } from "node:timers/promises";
import { testsThatBeginWith } from "./support/cases.mjs";
import { withChromium } from "./support/chromium.mjs";
import { playerIn } from "./support/player.mjs";

// This runs in the page before the game does. It keeps the game's AudioContext, and its notes.
function listenIn() {
  localStorage.clear();
  window.notes = [];
  window.complaints = [];
  console.error = (...words) => complaints.push(words.join(" "));
  addEventListener("unhandledrejection", (event) => complaints.push(`${event.reason}`));
  window.AudioContext = class extends AudioContext {
    constructor(...options) {
      super(...options);
      window.audio = this;
    }
  };

  window.OscillatorNode = class extends OscillatorNode {
    start(when) {
      notes.push(this);
      super.start(when);
    }

    disconnect() {
      this.isDropped = true;
      super.disconnect();
    }
  };
}

await withChromium(async (address, send) => {
  const { read, until, visit, press, words } = await playerIn(send, address, [listenIn]);

  // Only a real click or touch lets a page wake its sound, so these aren't made in the page.
  async function middleOf(selector) {
    const box = await read(`document.querySelector(${JSON.stringify(selector)}).getBoundingClientRect().toJSON()`);
    return { x: box.x + box.width / 2, y: box.y + box.height / 2 };
  }

  async function click(selector) {
    const where = { ...(await middleOf(selector)), button: "left", clickCount: 1 };
    for (const type of ["mousePressed", "mouseReleased"]) await send("Input.dispatchMouseEvent", { type, ...where });
  }

  // A finger that slides sends no click.
  async function touch(selector, slide = 0) {
    const { x, y } = await middleOf(selector);
    await send("Input.dispatchTouchEvent", { type: "touchStart", touchPoints: [{ x, y }] });
    if (slide) await send("Input.dispatchTouchEvent", { type: "touchMove", touchPoints: [{ x: x + slide, y }] });
    await send("Input.dispatchTouchEvent", { type: "touchEnd", touchPoints: [] });
  }

  async function openHelp() {
    await click(".toolbar button:nth-child(3)");
    await until("document.querySelector('dialog')");
  }

  const suspend = () => read("audio.suspend()");
  const wakes = () => until("audio.state === 'running'", { seconds: 10 });

  async function staysAsleep() {
    await sleep(500);
    assert.equal(await read("audio.state"), "suspended");
  }

  // Each test starts on a new page, after one flip with the sound on. A flip has two notes.
  const test = testsThatBeginWith(async () => {
    await visit();
    await press(" ");
    await until("notes.length === 2 && audio.state === 'running'");

    // Paused, she makes no other sound.
    await press("p");
  });

  await send("Emulation.setTouchEmulationEnabled", { enabled: true });
  await send("Emulation.setDeviceMetricsOverride", { width: 1280, height: 800, deviceScaleFactor: 1, mobile: false });

  await test("the next flip wakes a suspended sound, and is heard", async () => {
    await suspend();
    await press(" ");
    await wakes();
    assert.ok((await read("notes.length")) >= 4);
  });

  await test("muted, the next flip wakes nothing and plays nothing", async () => {
    await click("[aria-label=Mute]");
    await suspend();
    await press(" ");
    await staysAsleep();
    assert.equal(await read("notes.length"), 2);
    await click("[aria-label=Unmute]");
    await wakes();
  });

  const inputs = {
    "a key for running": () => press("ArrowLeft"),
    "a key that does nothing": () => press("x"),
    "a click on the register": () => click(".entry-library"),
    "a tap on the hall": () => touch(".scene"),
    "a finger that slides on a button for running": () => touch("[aria-label='Run left']", 20),
    "a key in Help": () => press("x"),
    "a tap in Help": () => touch("dialog h2"),
  };

  for (const [name, input] of Object.entries(inputs)) {
    await test(`${name} wakes it, each time`, async () => {
      if (name.endsWith("Help")) await openHelp();
      for (let round = 0; round < 2; round++) {
        await sleep(200);
        await suspend();
        await input();
        await wakes();
      }
    });
  }

  const refusals = {
    "says no": "Promise.reject(new DOMException('', 'NotAllowedError'))",
    "never answers": "new Promise(() => {})",
  };

  for (const [name, answer] of Object.entries(refusals)) {
    await test(`if the browser ${name}, play goes on, and it's asked again`, async () => {
      await suspend();
      await read(`audio.resume = () => ${answer}`);
      for (const key of [" ", " ", " ", "p"]) await press(key);
      await staysAsleep();
      assert.equal(await words(".pull"), "+4");
      assert.deepEqual(await read("complaints"), []);

      // The flips that went unheard don't all sound together as it wakes.
      assert.ok((await read("notes.filter((note) => !note.isDropped).length")) <= 4);
      await read("delete audio.resume");
      await press("x");
      await wakes();
    });
  }
});
