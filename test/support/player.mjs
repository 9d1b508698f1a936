// Plays the built game with real keys, and reads what it shows.
import assert from "node:assert/strict";
import { setTimeout as sleep } from "node:timers/promises";

export function mute() {
  localStorage.setItem("sound", "false");
}

// A frame only comes when a script asks for one.
export function takeOverTheClock() {
  let now = 0;
  let waiting = [];
  window.requestAnimationFrame = (callback) => waiting.push(callback);
  window.frame = (ms) => {
    now += ms;
    for (const callback of waiting.splice(0)) callback(now);
  };

  window.pass = async (ms) => {
    for (const end = now + ms; now < end; await scheduler.yield()) frame(50);
  };
}

// `send` sends a DevTools command to the tab that she plays in. Each of `setUps` runs in the page
// before the game does. `wait`, `run` and `flipFor` need `takeOverTheClock` to be among them.
export async function playerIn(send, address, setUps = [mute, takeOverTheClock]) {
  await send("Page.enable");
  for (const setUp of setUps) await send("Page.addScriptToEvaluateOnNewDocument", { source: `(${setUp})()` });

  async function read(expression) {
    const answer = await send("Runtime.evaluate", { expression, awaitPromise: true, returnByValue: true });
    assert.equal(answer.exceptionDetails, undefined);
    return answer.result.value;
  }

  // A page that's being left may not answer.
  async function until(condition, { seconds = 20 } = {}) {
    for (let tries = 0; !(await read(`Boolean(${condition})`).catch(() => false)); tries++) {
      assert.ok(tries * 50 < seconds * 1000, `never true: ${condition}`);
      await sleep(50);
    }
  }

  async function visit(path = "") {
    await read("window.isStale = true");
    await send("Page.navigate", { url: address + path });
    await until("!window.isStale && document.readyState === 'complete'");
    if (!path) await until("document.activeElement.id === 'school'");
  }

  const wait = (ms) => read(`pass(${ms})`);
  const keyDown = (key, more) => send("Input.dispatchKeyEvent", { type: "keyDown", key, ...more });
  const keyUp = (key) => send("Input.dispatchKeyEvent", { type: "keyUp", key });

  async function press(key, more) {
    await keyDown(key, more);
    await keyUp(key);
  }

  async function run(key, ms) {
    await keyDown(key);
    await wait(ms);
    await keyUp(key);
    await wait(300);
  }

  async function flipFor(ms) {
    await press(" ");
    await wait(ms);
  }

  const all = (selector) => `[...document.querySelectorAll(${JSON.stringify(selector)})]`;
  const words = (selector) => read(`${all(selector)}.map((it) => it.textContent).join(", ")`);
  const click = (label) => read(`${all("button")}.find((it) => it.textContent.includes("${label}")).click()`);
  const place = () => read("document.querySelector('.player').getAttribute('transform')");
  const across = async () => parseFloat((await place()).slice("translate(".length));
  return { read, until, visit, wait, keyDown, keyUp, press, run, flipFor, words, click, place, across };
}
