#!/usr/bin/env node
// Leaves the game and comes back. A page test can't, since its Back and Forward load the page afresh.
import assert from "node:assert/strict";
import { withChromium } from "./support/chromium.mjs";
import { playerIn } from "./support/player.mjs";

await withChromium(async (address, send, openTab) => {
  const her = await playerIn(send, address);

  async function goBy(step, arrival) {
    const { currentIndex, entries } = await send("Page.getNavigationHistory");
    await send("Page.navigateToHistoryEntry", { entryId: entries[currentIndex + step].id });
    await her.until(arrival);
  }

  const back = () => goBy(-1, "location.pathname === '/elsewhere'");

  // It has to be the very page that she left, and not a new one.
  const forward = () => goBy(1, "window.isTheSamePage && !document.hidden");
  const isPaused = async () => (await her.words(".banner")).startsWith("Paused");

  // Each test comes to the game from another page, with nothing kept.
  async function test(title, steps) {
    await her.visit("elsewhere");
    await her.read("localStorage.clear()");
    await her.visit();
    await her.read("window.isTheSamePage = true");
    try {
      await steps();
      console.log(`ok: ${title}`);
    } catch (error) {
      console.error(`failed: ${title}: ${error.message}`);
      process.exitCode = 1;
    }
  }

  await test("left while falling with Dev, she comes back paused in the air", async () => {
    await her.click("The Music Room");
    await her.run("ArrowRight", 350);
    await her.flipFor(2000);
    await her.press("e");
    await her.flipFor(500);
    const inTheAir = await her.place();
    await back();
    await forward();
    await her.wait(3000);
    assert.equal(await her.words(".bumps, .term small"), "0 bumps, Wren, Dev");
    assert.equal(await her.place(), inTheAir);
    assert.ok(await isPaused());
  });

  await test("left with → held, Wren comes to a stop after Carry on", async () => {
    await her.keyDown("ArrowRight");
    await her.wait(300);
    await back();
    await her.keyUp("ArrowRight");
    await forward();
    assert.ok(await isPaused());
    await her.click("Carry on");
    await her.wait(500);
    const stoppedAt = await her.place();
    await her.wait(1000);
    assert.equal(await her.place(), stoppedAt);
  });

  await test("left during Show me, it comes back paused", async () => {
    await her.click("Show me");
    await her.wait(1000);
    await back();
    await forward();
    assert.equal(await her.words(".banner button"), "Carry on, My turn");
  });

  await test("coming back doesn't overwrite another tab's later attempt", async () => {
    await her.flipFor(300);
    await back();

    const sendToOther = await openTab();
    const other = await playerIn(sendToOther, address);
    await other.visit();
    await other.press("R", { modifiers: 8 });
    await other.run("ArrowRight", 500);
    await other.flipFor(2000);
    await other.press("e");
    await other.flipFor(4000);
    await other.run("ArrowRight", 350);
    await other.press("p");
    assert.equal(await other.words(".attendance"), "1 of 26 present");
    await sendToOther("Page.close");

    await send("Page.bringToFront");
    await forward();
    await her.wait(2000);
    await her.visit();
    assert.equal(await her.words(".desk.taken, .attendance"), "Ada, 1 of 26 present");
  });
});
