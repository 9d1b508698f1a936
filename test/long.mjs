#!/usr/bin/env node
// Plays long attempts in the built site, on a clock of its own, and times what the page does.
import assert from "node:assert/strict";
import { withChromium } from "./support/chromium.mjs";
import { mute, playerIn, takeOverTheClock } from "./support/player.mjs";

// Each hall gets 500 flips. The Library gets more, and the Observatory's take ten minutes.
const halls = ["form_room", "music_room", "cloister", "gymnasium", "kitchen", "belfry", "laboratory"];
const longest = Number(process.env.FLIPS ?? 3000);

// This runs in the page before the game does.
function timeTheOpening() {
  new MutationObserver(() => {
    if (document.querySelector(".player")) window.openedAfter ??= performance.now();
  }).observe(document, { childList: true, subtree: true });
}

// She runs to and fro, flips, and tries to take or let go. This returns how long each step took.
// It runs in the page, so that the times leave out the trip to Chromium and back.
async function play(hall, flips, framesEach) {
  async function timed(step) {
    const start = performance.now();
    step();
    await scheduler.yield();
    return performance.now() - start;
  }

  const key = (type, key) => timed(() => {
    document.getElementById("school").dispatchEvent(new KeyboardEvent(type, { key, bubbles: true }));
  });

  const times = { flip: [], frame: [] };
  document.querySelector(`.entry-${hall}`).click();
  for (let count = 0; count < flips; count++) {
    const heading = count % 2 ? "ArrowLeft" : "ArrowRight";
    times.flip.push(await key("keydown", " "));
    await key("keydown", heading);
    for (let frames = 0; frames < framesEach; frames++) times.frame.push(await timed(() => frame(100)));
    await key("keyup", heading);
    if (count % 3 === 0) await key("keydown", count % 2 ? "q" : "e");
  }

  await key("keydown", "p");
  return times;
}

// One slow step may be the machine's doing, so this is the time that nine in ten are under.
const usual = (times) => times.toSorted((a, b) => a - b)[Math.floor(times.length * 0.9)];

await withChromium(async (address, send) => {
  const { read, visit, words, place } = await playerIn(send, address, [mute, takeOverTheClock, timeTheOpening]);
  const standing = async () => `${await place()} ${await words(".caption, .slate")}`;

  async function open() {
    await visit();
    return read("openedAfter");
  }

  const quickestOpening = async () => Math.min(await open(), await open(), await open());
  const empty = await quickestOpening();

  for (const hall of halls) await read(`(${play})("${hall}", 500, 1)`);
  const times = await read(`(${play})("library", ${longest}, 1)`);
  await read(`(${play})("observatory", 500, 12)`);
  const leftAt = await standing();
  const full = await quickestOpening();
  assert.equal(await standing(), leftAt);
  assert.equal(await read("document.querySelectorAll('.half-played').length"), 9);

  const size = await read("Object.values(localStorage).join('').length");
  console.log(`opening: ${empty.toFixed(0)} ms empty, ${full.toFixed(0)} ms with ${size} characters kept`);
  assert.ok(full < 10 * empty + 500, "the page is slow to open");
  for (const [step, all] of Object.entries(times)) {
    const [early, late] = [all.slice(0, all.length / 5), all.slice(-all.length / 5)].map(usual);
    console.log(`a ${step}: ${early.toFixed(1)} ms early on, ${late.toFixed(1)} ms at the end`);
    assert.ok(late < 3 * early + 5, `a ${step} gets slower as the attempt grows`);
  }
});
