#!/usr/bin/env node
// Measures the type of the weights and the gates' signs on a phone, which a page test can't read.
import assert from "node:assert/strict";
import { setTimeout as sleep } from "node:timers/promises";
import { withChromium } from "./support/chromium.mjs";

// This runs in the page. For each hall as it starts, it gives each label's type size and its box.
async function measure() {
  const halls = [];
  for (const line of document.querySelectorAll(".register button")) {
    line.click();
    await new Promise((resolve) => setTimeout(resolve, 400));
    halls.push([...document.querySelectorAll(".tag, .plaque")].map((label) => {
      const text = label.querySelector("text");
      const size = parseFloat(getComputedStyle(text).fontSize) * text.getScreenCTM().d;
      return { words: text.textContent, size, ...label.getBoundingClientRect().toJSON() };
    }));
  }

  return halls;
}

const overlap = (a, b) => a.left < b.right && b.left < a.right && a.top < b.bottom && b.top < a.bottom;

await withChromium(async (address, send) => {
  const read = async (expression) =>
    (await send("Runtime.evaluate", { expression, awaitPromise: true, returnByValue: true })).result.value;

  await send("Page.navigate", { url: address });
  for (let tries = 0; !(await read("Boolean(document.querySelector('.player'))")); tries++) {
    assert.ok(tries < 400, "the page never opened");
    await sleep(50);
  }

  for (const [width, height] of [[390, 800], [844, 390]]) {
    await send("Emulation.setDeviceMetricsOverride", { width, height, deviceScaleFactor: 3, mobile: true });
    const halls = await read(`(${measure})()`);
    assert.equal(halls.length, 9);
    for (const [index, labels] of halls.entries()) {
      assert.ok(labels.length >= 5);
      for (const label of labels) {
        const name = `${label.words} in hall ${index + 1}`;
        assert.ok(label.size >= 9, `${name} is ${label.size} pixels high`);
        assert.ok(!labels.some((other) => other !== label && overlap(label, other)), `${name} overlaps another`);
      }
    }

    console.log(`ok: at ${width} by ${height}, the smallest is ${Math.min(...halls.flat().map((it) => it.size)).toFixed(1)}`);
  }
});
