// Opens the built site in Chromium, for what a page test can't do: read a whole canvas, print to
// paper, or send thousands of events.
import { spawn } from "node:child_process";
import { once } from "node:events";
import { existsSync, mkdtempSync, readFileSync, rmSync } from "node:fs";
import { createServer } from "node:http";
import { tmpdir } from "node:os";
import { delimiter, extname, join } from "node:path";
import { setTimeout as sleep } from "node:timers/promises";

// Runs `use` on a fresh browser with a window of 1280 by 800, and then closes it.
export async function withPage(use) {
  const server = await serve(process.env.SITE);
  const browser = launch();
  try {
    const { targetId } = await browser.send("Target.createTarget", { url: "about:blank" });
    const { sessionId } = await browser.send("Target.attachToTarget", { targetId, flatten: true });
    const send = (method, params) => browser.send(method, params, sessionId);
    const page = new Page(send, browser.next, `http://127.0.0.1:${server.address().port}`);
    await send("Page.enable");
    await send("Emulation.setDeviceMetricsOverride", {
      width: 1280, height: 800, deviceScaleFactor: 2, mobile: false,
    });
    await page.runOnLoad(holdFrames);
    await use(page);
  } finally {
    await browser.close();
    server.close();
  }
}

class Page {
  constructor(send, next, origin) {
    this.send = send;
    this.next = next;
    this.origin = origin;
  }

  // The function runs in the page, so it can use only its arguments.
  async run(action, ...args) {
    const { result, exceptionDetails } = await this.send("Runtime.evaluate", {
      expression: `(${action})(...${JSON.stringify(args)})`, awaitPromise: true, returnByValue: true,
    });
    if (exceptionDetails) throw new Error(exceptionDetails.exception.description);
    return result.value;
  }

  runOnLoad(action, ...args) {
    const source = `(${action})(...${JSON.stringify(args)})`;
    return this.send("Page.addScriptToEvaluateOnNewDocument", { source });
  }

  // `saved` is the atlas, as it's kept in the browser.
  async visit(address, saved = { constellations: [] }) {
    const save = text => localStorage.setItem("atlas", text);
    const { identifier } = await this.runOnLoad(save, JSON.stringify(saved));
    await this.run(() => { window.isLeaving = true; });
    await this.send("Page.navigate", { url: this.origin + address });
    const isReady = () => !window.isLeaving && document.querySelector("canvas") !== null;
    while (!(await this.run(isReady))) await sleep(20);
    await this.send("Page.removeScriptToEvaluateOnNewDocument", { identifier });
    await this.frames(3);
  }

  frames(count) {
    return this.run(async count => {
      for (let i = 0; i < count; i++) await window.showFrame();
    }, count);
  }

  async click(label) {
    await this.run(label => {
      const buttons = [...document.querySelectorAll("button")];
      buttons.find(button => (button.ariaLabel ?? button.textContent.trim()) === label).click();
    }, label);
    await this.frames(1);
  }

  advice() {
    return this.run(() => document.querySelector(".dock [role=status]").textContent);
  }
}

// A frame comes only when it's asked for, a tenth of a second after the last, so a slow machine
// sees the same pictures as a fast one.
function holdFrames() {
  const waiting = new Map();
  let now = 0, lastId = 0;
  window.requestAnimationFrame = callback => (waiting.set(++lastId, callback), lastId);
  window.cancelAnimationFrame = id => waiting.delete(id);
  window.showFrame = async () => {
    now += 100;
    const due = [...waiting.values()];
    waiting.clear();
    for (const callback of due) callback(now);
    await new Promise(resolve => setTimeout(resolve));
  };
}

async function serve(folder) {
  const types = { ".html": "text/html", ".js": "text/javascript", ".css": "text/css" };
  const server = createServer((request, response) => {
    const { pathname } = new URL(request.url, "http://127.0.0.1");
    const file = join(folder, pathname === "/" ? "index.html" : pathname);
    if (!existsSync(file)) return response.writeHead(404).end();
    response.writeHead(200, { "content-type": types[extname(file)] ?? "application/octet-stream" });
    response.end(readFileSync(file));
  });
  await once(server.listen(0, "127.0.0.1"), "listening");
  return server;
}

// It's looked for where `stet test` looks.
function findChromium() {
  const onPath = ["chromium", "chromium-browser", "google-chrome"]
    .flatMap(name => process.env.PATH.split(delimiter).map(folder => join(folder, name)));
  const found = process.env.CHROME_PATH ?? process.env.CHROME ?? onPath.find(existsSync);
  if (!found) throw new Error("Chromium isn't on PATH, and CHROME_PATH isn't set.");
  return found;
}

// Speaks the DevTools protocol over a pipe. The browser is stopped after four minutes at most.
function launch() {
  const profile = mkdtempSync(join(tmpdir(), "stars-"));
  const flags = ["--headless", "--disable-gpu", "--remote-debugging-pipe", `--user-data-dir=${profile}`];
  if (process.env.STET_NO_BROWSER_SANDBOX) flags.push("--no-sandbox");
  const child = spawn(findChromium(), flags, {
    stdio: ["ignore", "ignore", "ignore", "pipe", "pipe"], timeout: 240_000,
  });

  const calls = [], listeners = new Map();
  const closed = once(child, "close");
  const stopped = closed.then(() => ({ error: { message: "Chromium has stopped." } }));
  let unread = "";
  child.stdio[4].setEncoding("utf8").on("data", piece => {
    const messages = piece.split("\0");
    messages[0] = unread + messages[0];
    unread = messages.pop();
    for (const message of messages.map(text => JSON.parse(text))) {
      (calls[message.id] ?? listeners.get(message.method))?.(message);
    }
  });

  async function send(method, params = {}, sessionId) {
    const reply = new Promise(resolve => calls.push(resolve));
    child.stdio[3].write(JSON.stringify({ id: calls.length - 1, method, params, sessionId }) + "\0");
    const { result, error } = await Promise.race([reply, stopped]);
    if (error) throw new Error(`${method}: ${error.message}`);
    return result;
  }

  // Gives the details of the next event that has this name.
  async function next(event) {
    const { params, error } = await Promise.race([new Promise(resolve => listeners.set(event, resolve)), stopped]);
    if (error) throw new Error(`${event}: ${error.message}`);
    return params;
  }

  // Chromium quits when its pipe is closed.
  async function close() {
    child.stdio[3].destroy();
    await closed;
    rmSync(profile, { recursive: true, force: true, maxRetries: 5 });
  }

  return { send, next, close };
}
