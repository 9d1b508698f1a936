#!/usr/bin/env node
// Measures the layout on small screens and touch screens: that all she plays with shows at once, and
// that the weights and the gates' signs can be read. A page test can't measure type.
import assert from "node:assert/strict";
import { setTimeout as sleep } from "node:timers/promises";
import { testsThatBeginWith } from "./support/cases.mjs";
import { withChromium } from "./support/chromium.mjs";
import { mute, playerIn, takeOverTheClock } from "./support/player.mjs";

// A way to fill her arms in each hall. A number is a column to run to.
const routes = {
  "Form Room": "21 take 6 flip take 14 take",
  "Music Room": "13 flip take 17 take 21 take",
  "Library": "6 flip 2 flip take flip take 10 take",
  "Cloister": "6 take 9 take 2 flip take",
  "Gymnasium": "2 flip take flip 7 take 12 flip take",
  "Kitchen": "1 flip 5 take 15 take 20 take",
  "Belfry": "11 flip take 9 11 take 7 take",
  "Laboratory": "5 take 2 flip take 4 take",
  "Observatory": "18 take 20 flip take 13 take",
};

// This runs in the page before the game does, for the two lists of faults below.
function addRulers() {
  window.all = (selector) => [...document.querySelectorAll(selector)];
  window.box = (element) => element.getBoundingClientRect();
  window.overlap = (a, b, slack = 0.5) =>
    a.left < b.right - slack && b.left < a.right - slack && a.top < b.bottom - slack && b.top < a.bottom - slack;

  window.typeFaults = () => all(".tag text, .plaque text, .term b, .total b").flatMap((text) => {
    const size = parseFloat(getComputedStyle(text).fontSize) * (text.getScreenCTM?.().d ?? 1);
    return size >= 9 ? [] : [`${text.textContent} is ${size.toFixed(2)} pixels high`];
  });
}

// This runs in the page, and lists what's wrong with the weights and the signs in the hall.
function labelFaults() {
  const labels = all(".tag, .plaque");
  const covered = labels.filter((label) => labels.some((other) => other !== label && overlap(box(label), box(other), 0)));
  const found = covered.map((label) => `${label.textContent} overlaps another`);
  if (labels.length < 5) found.push("a label is missing");
  return [...found, ...typeFaults()];
}

// This runs in the page, and lists what's wrong with the layout.
function fitFaults() {
  for (const animation of document.getAnimations()) if (animation instanceof CSSTransition) animation.finish();
  const name = (element) => element.getAttribute("aria-label") ?? element.getAttribute("class") ?? element.textContent;
  const holds = (a, b) => a.left < b.left + 0.5 && b.right < a.right + 0.5 && a.top < b.top + 0.5 && b.bottom < a.bottom + 0.5;
  const found = [];
  const check = (isRight, fault) => isRight || found.push(fault);

  // Whatever the advice says now, there has to be room for the longest.
  const advice = document.createTreeWalker(all(".coach")[0], NodeFilter.SHOW_TEXT).nextNode();
  const said = advice.data;
  advice.data = "A long fall at +13 lands too hard. Get lighter, or flip for a moment to brake.";

  const parts = all(".stage, .coach, .slate, .pad button");
  check(parts.length === 9, "a part is missing");
  for (const part of parts) {
    check(holds(new DOMRect(0, 0, screen.width, screen.height), box(part)), `${name(part)} is off the screen`);
    check(!parts.some((other) => other !== part && overlap(box(part), box(other))), `${name(part)} overlaps another`);
  }

  for (const part of all(".coach, .slate, .term, .total, .pad button")) {
    check(part.scrollWidth <= part.clientWidth + 1 && part.scrollHeight <= part.clientHeight + 1, `${name(part)} spills over`);
  }

  const [stage] = parts;
  const inView = all(".camera:not(.following) .scene, .player .wren, .banner, .bumps, [role=timer]");
  for (const part of inView) check(holds(box(stage), box(part)), `${name(part)} is outside the hall's frame`);
  for (const banner of all(".banner")) {
    for (const figure of all(".bumps, [role=timer]")) check(!overlap(box(banner), box(figure)), `the banner covers ${figure.textContent}`);
  }

  found.push(...typeFaults());
  advice.data = said;
  return [...new Set(found)];
}

await withChromium(async (address, send) => {
  const her = await playerIn(send, address, [mute, takeOverTheClock, addRulers]);
  const test = testsThatBeginWith(() => her.visit());

  // Each test gathers all of its faults here before it reports them.
  const found = [];

  function expectNoFault() {
    const faults = found.splice(0);
    assert.equal(faults.length, 0, `\n${faults.join("\n")}`);
  }

  async function look(sizes, when) {
    for (const [width, height] of sizes) {
      const screen = { screenWidth: width, screenHeight: height };
      await send("Emulation.setDeviceMetricsOverride", { width, height, ...screen, deviceScaleFactor: 1, mobile: true });
      const here = await her.read(`scrollTo(0, 0), (${fitFaults})()`);
      found.push(...here.map((fault) => `${width} by ${height}, ${when}: ${fault}`));
    }
  }

  async function takeThree(hall) {
    for (const step of routes[hall].split(" ")) {
      if (step === "take") await her.press("e");
      else if (step === "flip") await her.flipFor(5000);
      else {
        // A column is 40 wide, and she runs at 240 a second.
        const distance = step * 40 + 20 - (await her.across());
        await her.run(distance > 0 ? "ArrowRight" : "ArrowLeft", Math.round(Math.abs(distance) / 12) * 50);
        await her.wait(1000);
      }
    }

    assert.equal(await her.words(".free"), "", `her arms aren't full in the ${hall}`);
  }

  async function lookThrough(hall, sizes) {
    await her.click(hall);
    await her.press("R", { modifiers: 8 });
    await look(sizes, `before the first move in the ${hall}`);
    await takeThree(hall);
    await look(sizes, `with three pieces in the ${hall}`);
    await her.press("p");
    await look(sizes, `paused in the ${hall}`);
    await her.click("Show me");
    await her.wait(2000);
    await look(sizes, `during Show me in the ${hall}`);
    await her.press("p");
    await look(sizes, `with Show me paused in the ${hall}`);
  }

  for (const [width, height] of [[390, 800], [844, 390]]) {
    await test(`at ${width} by ${height}, each hall starts with labels that are large enough, and apart`, async () => {
      await send("Emulation.setDeviceMetricsOverride", { width, height, deviceScaleFactor: 3, mobile: true });
      assert.equal(await her.read("all('.register button').length"), 9);
      for (const hall in routes) {
        await her.click(hall);

        // The camera takes a moment to settle.
        await sleep(400);
        found.push(...(await her.read(`(${labelFaults})()`)).map((fault) => `in the ${hall}: ${fault}`));
      }

      expectNoFault();
    });
  }

  await send("Emulation.setTouchEmulationEnabled", { enabled: true });

  await test("on a phone, either way up, every hall fits and can be read all through", async () => {
    assert.ok(await her.read("matchMedia('(pointer: coarse)').matches"));
    for (const hall in routes) await lookThrough(hall, [[375, 553], [390, 664], [390, 800], [844, 340]]);
    expectNoFault();
  });

  await test("the game fits any larger touch screen too, and can be read there", async () => {
    // These are common sizes, and those on each side of a breakpoint.
    const widths = [375, 430, 553, 640, 641, 700, 768, 844, 928, 929, 1024, 1366];
    const heights = [340, 390, 480, 481, 553, 640, 641, 700, 768, 1024];
    const larger = widths.flatMap((width) => heights.map((height) => [width, height]))
      .filter(([width, height]) => height >= 553 || width >= 844);

    // These two have the longest word and the widest numbers in the sum.
    for (const hall of ["Cloister", "Observatory"]) await lookThrough(hall, larger);
    expectNoFault();
  });
});
