#!/usr/bin/env node
// Plays long attempts in the built site, on a clock of its own, and times what the page does.
import assert from "node:assert/strict";
import { setTimeout as sleep } from "node:timers/promises";
import { withChromium } from "./support/chromium.mjs";

// Each hall gets 500 flips. The Library gets more, and the Observatory's take ten minutes.
const halls = ["form_room", "music_room", "cloister", "gymnasium", "kitchen", "belfry", "laboratory"];
const longest = Number(process.env.FLIPS ?? 3000);

// This runs in the page before the game does. A frame only comes when the script asks for one.
function takeOverTheClock() {
  localStorage.setItem("sound", "false");
  let now = 0;
  let waiting = [];
  window.requestAnimationFrame = (callback) => waiting.push(callback);

  const settle = () => scheduler.yield();
  async function timed(step) {
    const start = performance.now();
    step();
    await settle();
    return performance.now() - start;
  }

  window.frame = () => timed(() => {
    now += 100;
    for (const callback of waiting.splice(0)) callback(now);
  });

  window.key = (type, key) => timed(() => {
    document.getElementById("school").dispatchEvent(new KeyboardEvent(type, { key, bubbles: true }));
  });

  window.words = (selector) => [...document.querySelectorAll(selector)].map((it) => it.textContent).join(", ");
  window.standing = () => `${document.querySelector(".player").getAttribute("transform")} ${words(".caption, .slate")}`;
  new MutationObserver(() => {
    if (document.querySelector(".player")) window.openedAfter ??= performance.now();
  }).observe(document, { childList: true, subtree: true });
}

// She runs to and fro, flips, and tries to take or let go. This returns how long each step took.
async function play(hall, flips, framesEach) {
  const times = { flip: [], frame: [] };
  document.querySelector(`.entry-${hall}`).click();
  for (let count = 0; count < flips; count++) {
    const heading = count % 2 ? "ArrowLeft" : "ArrowRight";
    times.flip.push(await key("keydown", " "));
    await key("keydown", heading);
    for (let frames = 0; frames < framesEach; frames++) times.frame.push(await frame());
    await key("keyup", heading);
    if (count % 3 === 0) await key("keydown", count % 2 ? "q" : "e");
  }

  await key("keydown", "p");
  return times;
}

// One slow step may be the machine's doing, so this is the time that nine in ten are under.
const usual = (times) => times.toSorted((a, b) => a - b)[Math.floor(times.length * 0.9)];

await withChromium(async (address, send) => {
  async function read(expression) {
    const answer = await send("Runtime.evaluate", { expression, awaitPromise: true, returnByValue: true });
    assert.equal(answer.exceptionDetails, undefined);
    return answer.result.value;
  }

  async function open() {
    await read("window.isStale = true");
    await send("Page.navigate", { url: address });
    for (let tries = 0; !(await read("Boolean(!window.isStale && window.openedAfter)")); tries++) {
      assert.ok(tries < 400, "the page never opened");
      await sleep(50);
    }

    return read("openedAfter");
  }

  const quickestOpening = async () => Math.min(await open(), await open(), await open());

  await send("Page.enable");
  await send("Page.addScriptToEvaluateOnNewDocument", { source: `(${takeOverTheClock})()` });
  const empty = await quickestOpening();

  for (const hall of halls) await read(`(${play})("${hall}", 500, 1)`);
  const times = await read(`(${play})("library", ${longest}, 1)`);
  await read(`(${play})("observatory", 500, 12)`);
  const leftAt = await read("standing()");
  const full = await quickestOpening();
  assert.equal(await read("standing()"), leftAt);
  assert.equal(await read("document.querySelectorAll('.half-played').length"), 9);

  const size = await read("Object.values(localStorage).join('').length");
  console.log(`opening: ${empty.toFixed(0)} ms empty, ${full.toFixed(0)} ms with ${size} characters kept`);
  assert.ok(full < 10 * empty + 500, "the page is slow to open");
  for (const [step, all] of Object.entries(times)) {
    const [early, late] = [all.slice(0, all.length / 5), all.slice(-all.length / 5)].map(usual);
    console.log(`a ${step}: ${early.toFixed(1)} ms early on, ${late.toFixed(1)} ms at the end`);
    assert.ok(late < 3 * early + 5, `a ${step} gets slower as the attempt grows`);
  }
});
