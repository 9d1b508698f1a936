#!/usr/bin/env node
// Has Chromium suspend the game's sound, which a page test has no way to do.
import assert from "node:assert/strict";
import { setTimeout as sleep } from "node:timers/promises";
import { withChromium } from "./support/chromium.mjs";

// This runs in the page before the game does. It keeps the game's AudioContext, and its notes.
function listenIn() {
  localStorage.clear();
  window.notes = [];
  window.AudioContext = class extends AudioContext {
    constructor(...options) {
      super(...options);
      window.audio = this;
    }
  };

  window.OscillatorNode = class extends OscillatorNode {
    start(when) {
      notes.push(this);
      super.start(when);
    }
  };
}

await withChromium(async (address, send) => {
  async function read(expression) {
    const answer = await send("Runtime.evaluate", { expression, awaitPromise: true, returnByValue: true });
    assert.equal(answer.exceptionDetails, undefined);
    return answer.result.value;
  }

  async function until(condition) {
    for (let tries = 0; !(await read(`Boolean(${condition})`)); tries++) {
      assert.ok(tries < 200, `never true: ${condition}`);
      await sleep(50);
    }
  }

  async function press(key) {
    for (const type of ["keyDown", "keyUp"]) await send("Input.dispatchKeyEvent", { type, key });
  }

  async function middleOf(selector) {
    const box = await read(`document.querySelector(${JSON.stringify(selector)}).getBoundingClientRect().toJSON()`);
    return { x: box.x + box.width / 2, y: box.y + box.height / 2 };
  }

  async function click(selector) {
    const where = { ...(await middleOf(selector)), button: "left", clickCount: 1 };
    for (const type of ["mousePressed", "mouseReleased"]) await send("Input.dispatchMouseEvent", { type, ...where });
  }

  const suspend = () => read("audio.suspend()");
  const wakes = () => until("audio.state === 'running'");

  async function staysAsleep() {
    await sleep(500);
    assert.equal(await read("audio.state"), "suspended");
  }

  // Each test starts on a new page, after one flip with the sound on. A flip has two notes.
  async function test(title, steps) {
    await read("window.isStale = true");
    await send("Page.navigate", { url: address });
    await until("!window.isStale && document.readyState === 'complete' && document.activeElement.id === 'school'");
    await press(" ");
    await until("notes.length === 2 && audio.state === 'running'");

    // Paused, she makes no other sound.
    await press("p");
    try {
      await steps();
      console.log(`ok: ${title}`);
    } catch (error) {
      console.error(`failed: ${title}: ${error.message}`);
      process.exitCode = 1;
    }
  }

  await send("Page.enable");
  await send("Emulation.setDeviceMetricsOverride", { width: 1280, height: 800, deviceScaleFactor: 1, mobile: false });
  await send("Page.addScriptToEvaluateOnNewDocument", { source: `(${listenIn})()` });

  await test("the next flip wakes a suspended sound, and is heard", async () => {
    await suspend();
    await press(" ");
    await wakes();
    assert.ok((await read("notes.length")) >= 4);
  });

  await test("muted, the next flip wakes nothing and plays nothing", async () => {
    await click("[aria-label=Mute]");
    await suspend();
    await press(" ");
    await staysAsleep();
    assert.equal(await read("notes.length"), 2);
  });
});
