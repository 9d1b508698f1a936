#!/usr/bin/env node
// Leaves the game and comes back. A page test can't, since its Back and Forward load the page afresh.
import assert from "node:assert/strict";
import { testsThatBeginWith } from "./support/cases.mjs";
import { withChromium } from "./support/chromium.mjs";
import { playerIn } from "./support/player.mjs";

const isAway = "location.pathname === '/elsewhere'";

// It has to be the very page that she left, and not a new one.
const isBack = "window.isTheSamePage && !document.hidden";

await withChromium(async (address, send, openTab) => {
  const her = await playerIn(send, address);

  async function goBy(step, arrival) {
    const { currentIndex, entries } = await send("Page.getNavigationHistory");
    await send("Page.navigateToHistoryEntry", { entryId: entries[currentIndex + step].id });
    await her.until(arrival);
  }

  const back = () => goBy(-1, isAway);
  const forward = () => goBy(1, isBack);
  const isPaused = async () => (await her.words(".banner")).startsWith("Paused");

  // Each test comes to the game from another page, with nothing kept.
  const test = testsThatBeginWith(async () => {
    await her.visit("elsewhere");
    await her.read("localStorage.clear()");
    await her.visit();
    await her.read("window.isTheSamePage = true");
  });

  await test("left while falling with Dev, she comes back paused in the air", async () => {
    await her.click("The Music Room");
    await her.run("ArrowRight", 350);
    await her.flipFor(2000);
    await her.press("e");
    await her.flipFor(500);
    const inTheAir = await her.place();
    await back();
    await forward();
    await her.wait(3000);
    assert.equal(await her.words(".bumps, .term small"), "0 bumps, Wren, Dev");
    assert.equal(await her.place(), inTheAir);
    assert.ok(await isPaused());
  });

  await test("left with → held, Wren comes to a stop after Carry on", async () => {
    await her.keyDown("ArrowRight");
    await her.wait(300);
    await back();
    await her.keyUp("ArrowRight");
    await forward();
    assert.ok(await isPaused());
    await her.click("Carry on");
    await her.wait(500);
    const stoppedAt = await her.place();
    await her.wait(1000);
    assert.equal(await her.place(), stoppedAt);
  });

  await test("left during Show me, it comes back paused", async () => {
    await her.click("Show me");
    await her.wait(1000);
    await back();
    await forward();
    assert.equal(await her.words(".banner button"), "Carry on, My turn");
  });

  await test("coming back doesn't overwrite another tab's later attempt", async () => {
    await her.flipFor(300);
    await back();

    const sendToOther = await openTab();
    const other = await playerIn(sendToOther, address);
    await other.visit();
    await other.press("R", { modifiers: 8 });
    await other.run("ArrowRight", 500);
    await other.flipFor(2000);
    await other.press("e");
    await other.flipFor(4000);
    await other.run("ArrowRight", 350);
    await other.press("p");
    assert.equal(await other.words(".attendance"), "1 of 26 present");
    await sendToOther("Page.close");

    await send("Page.bringToFront");
    await forward();
    await her.wait(2000);
    await her.visit();
    assert.equal(await her.words(".desk.taken, .attendance"), "Ada, 1 of 26 present");
  });

  // Browsers differ in what they tell a page that's left, so each sign has to be enough by itself.
  const signs = (away, again) => [() => her.read(away), () => her.read(again)];
  const hidden = (is) => `
    Object.defineProperty(document, "hidden", { value: ${is}, configurable: true });
    Object.defineProperty(document, "visibilityState", { value: "${is ? "hidden" : "visible"}", configurable: true });
    document.dispatchEvent(new Event("visibilitychange", { bubbles: true }))`;

  let sendToFrontTab;
  const waysToLeave = {
    "Back": [back, forward],
    "another address": [() => her.visit("elsewhere"), () => goBy(-1, isBack)],
    "another tab": [
      async () => {
        sendToFrontTab = await openTab();
        await her.until("document.hidden");
      },
      async () => {
        await sendToFrontTab("Page.close");
        await send("Page.bringToFront");
        await her.until(isBack);
      },
    ],
    "blur alone": signs("dispatchEvent(new Event('blur'))", "dispatchEvent(new Event('focus'))"),
    "visibilitychange alone": signs(hidden(true), hidden(false)),
    "pagehide alone": signs(
      "dispatchEvent(new PageTransitionEvent('pagehide', { persisted: true }))",
      "dispatchEvent(new PageTransitionEvent('pageshow', { persisted: true }))",
    ),
  };

  const doings = {
    "in midair": () => her.press(" "),
    "with → held": () => her.keyDown("ArrowRight"),
    "with a finger on →": () => her.read(`document.querySelector("[aria-label='Run right']")
      .dispatchEvent(new PointerEvent("pointerdown", { pointerId: 1, bubbles: true }))`),
    "during Show me": () => her.press(" ").then(() => her.click("Show me")),
  };

  const kept = () => her.read("JSON.stringify(Object.entries(localStorage).sort())");
  for (const [way, [leave, comeBack]] of Object.entries(waysToLeave)) {
    for (const [doing, begin] of Object.entries(doings)) {
      await test(`left by ${way} ${doing}, nothing moves or is saved until she plays`, async () => {
        await begin();
        await her.wait(300);
        const leftAt = await her.place();
        await leave();

        // This stands for whatever another tab does to her save meanwhile.
        await her.read("localStorage.removeItem('attempt/form_room')");
        const keptMeanwhile = await kept();
        await comeBack();

        // Alt and → is Forward, so that key may still be repeating as she arrives.
        await her.keyDown("ArrowRight", { autoRepeat: true });
        await her.wait(2000);
        assert.equal(await her.place(), leftAt);
        assert.ok(await isPaused());
        await leave();
        await comeBack();
        assert.equal(await kept(), keptMeanwhile);
        if (doing === "during Show me") return;

        // No key is held, so she coasts to a stop.
        const pausedAt = await her.across();
        await her.click("Carry on");
        await her.wait(2000);
        assert.ok((await her.across()) - pausedAt < 20, "she ran on");
        assert.notEqual(await kept(), keptMeanwhile);
      });
    }
  }
});
