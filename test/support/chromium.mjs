// Opens the built site in Chromium, for a check that has to reach inside the browser.
import { spawn } from "node:child_process";
import { once } from "node:events";
import { existsSync, mkdtempSync, readFileSync, rmSync } from "node:fs";
import { createServer } from "node:http";
import { tmpdir } from "node:os";
import { delimiter, extname, join } from "node:path";

const { CHROME, CHROME_PATH, PATH, SITE } = process.env;
const types = { ".html": "text/html", ".js": "text/javascript", ".css": "text/css" };

function findChromium() {
  const names = ["chromium", "chromium-browser", "google-chrome", "chrome-headless-shell"];
  const paths = PATH.split(delimiter).flatMap((folder) => names.map((name) => join(folder, name)));
  const found = CHROME_PATH || CHROME || paths.find(existsSync);
  if (!found) throw new Error("Chromium isn't on PATH. Set CHROME_PATH.");
  return found;
}

function serveFile(request, response) {
  const path = new URL(request.url, "http://site").pathname;
  if (path === "/elsewhere") return response.writeHead(200, { "content-type": "text/html" }).end("Another page");
  const file = join(SITE, path === "/" ? "index.html" : path);
  if (!existsSync(file)) return response.writeHead(404).end();
  response.writeHead(200, { "content-type": types[extname(file)] ?? "application/octet-stream" });
  response.end(readFileSync(file));
}

// Calls `steps` with the site's address, a function that sends the tab a DevTools command, and one
// that opens another tab and returns the same for it.
export async function withChromium(steps) {
  const server = createServer(serveFile).listen(0, "127.0.0.1");
  await once(server, "listening");
  const profile = mkdtempSync(join(tmpdir(), "chromium-"));
  const flags = ["--headless", "--mute-audio", "--remote-debugging-pipe", `--user-data-dir=${profile}`];

  // Chromium won't start its sandbox as root.
  if (process.getuid?.() === 0) flags.push("--no-sandbox");
  const stdio = ["ignore", "ignore", "ignore", "pipe", "pipe"];
  const browser = spawn(findChromium(), flags, { stdio, timeout: 300_000 });
  const exited = once(browser, "exit");

  const waiting = new Map();
  let unread = "";
  browser.stdio[4].setEncoding("utf8").on("data", (chunk) => {
    const messages = (unread + chunk).split("\0");
    unread = messages.pop();
    for (const message of messages.map((text) => JSON.parse(text))) waiting.get(message.id)?.(message);
  });

  async function send(method, params = {}, sessionId) {
    const id = waiting.size + 1;
    const reply = new Promise((resolve) => waiting.set(id, resolve));
    browser.stdio[3].write(JSON.stringify({ id, method, params, sessionId }) + "\0");
    const { result, error } = await Promise.race([reply, exited.then(() => ({ error: "it quit" }))]);
    if (error) throw new Error(`${method}: ${JSON.stringify(error)}`);
    return result;
  }

  async function openTab() {
    const { targetId } = await send("Target.createTarget", { url: "about:blank" });
    const { sessionId } = await send("Target.attachToTarget", { targetId, flatten: true });
    return (method, params) => send(method, params, sessionId);
  }

  try {
    await steps(`http://127.0.0.1:${server.address().port}/`, await openTab(), openTab);
  } finally {
    await send("Browser.close").catch(() => browser.kill());
    await exited;
    server.close();
    rmSync(profile, { recursive: true, force: true, maxRetries: 5 });
  }
}
