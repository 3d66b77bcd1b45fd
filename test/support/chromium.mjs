// Drives the built site in Chromium, for what a page test can't do: kill the browser, force its
// colors, read a style, or give it scroll bars that take up room.
import { spawn } from "node:child_process";
import { once } from "node:events";
import { mkdtempSync, readFileSync, rmSync } from "node:fs";
import { createServer } from "node:http";
import { tmpdir } from "node:os";
import { extname, join } from "node:path";
import { setTimeout as sleep } from "node:timers/promises";

const types = { ".html": "text/html", ".js": "text/javascript", ".css": "text/css", ".svg": "image/svg+xml" };

// Serves the site, and runs `steps` with a browser that has nothing saved.
export async function withBrowser(steps) {
  const server = createServer((request, response) => {
    const { pathname } = new URL(request.url, "http://localhost");
    const file = join(process.env.SITE, pathname === "/" ? "index.html" : pathname);
    try {
      const body = readFileSync(file);
      response.writeHead(200, { "content-type": types[extname(file)] ?? "" }).end(body);
    } catch {
      response.writeHead(404).end();
    }
  });
  await once(server.listen(0, "127.0.0.1"), "listening");
  const browser = new Browser(`http://127.0.0.1:${server.address().port}`);
  try {
    browser.start();
    await steps(browser);
  } finally {
    await browser.kill();
    server.close();
    rmSync(browser.profile, { recursive: true, maxRetries: 10 });
  }
}

class Browser {
  profile = mkdtempSync(join(tmpdir(), "wriggle-"));
  #waiting = new Map();
  #sent = 0;

  constructor(origin) {
    this.origin = origin;
  }

  // Chromium quits by itself if this script does, since that closes its pipe.
  start() {
    const flags = ["--headless", "--no-sandbox", "--remote-debugging-pipe", `--user-data-dir=${this.profile}`];
    const stdio = ["ignore", "ignore", "ignore", "pipe", "pipe"];
    this.process = spawn(process.env.CHROME_PATH ?? "chromium", flags, { stdio, detached: true });
    this.ended = once(this.process, "close");
    let unread = "";
    this.process.stdio[4].setEncoding("utf8").on("data", (text) => {
      const replies = (unread + text).split("\0");
      unread = replies.pop();
      for (const reply of replies.map((it) => JSON.parse(it))) this.#waiting.get(reply.id)?.(reply);
    });
  }

  // Ends all of its processes at once, as a crash would.
  async kill() {
    process.kill(-this.process.pid, "SIGKILL");
    await this.ended;
  }

  async send(method, params = {}, sessionId) {
    const id = ++this.#sent;
    this.process.stdio[3].write(JSON.stringify({ id, method, params, sessionId }) + "\0");
    const { result, error } = await new Promise((resolve, reject) => {
      this.#waiting.set(id, resolve);
      setTimeout(() => reject(new Error(`${method} got no reply`)), 60_000).unref();
    });
    if (error) throw new Error(`${method}: ${error.message}`);
    return result;
  }

  async open(seed) {
    const { targetId } = await this.send("Target.createTarget", { url: "about:blank", newWindow: true });
    const { sessionId } = await this.send("Target.attachToTarget", { targetId, flatten: true });
    const tab = new Tab(this, sessionId);
    await tab.visit(seed);
    return tab;
  }
}

class Tab {
  constructor(browser, session) {
    this.origin = browser.origin;
    this.send = (method, params) => browser.send(method, params, session);
  }

  // Calls a function in the page.
  async run(code, ...values) {
    const expression = `(${code})(...${JSON.stringify(values)})`;
    const reply = await this.send("Runtime.evaluate", { expression, awaitPromise: true, returnByValue: true });
    if (reply.exceptionDetails) throw new Error(reply.exceptionDetails.exception.description);
    return reply.result.value;
  }

  async visit(seed) {
    await this.send("Page.navigate", { url: `${this.origin}/?seed=${seed}` });
    await until(async () => (await this.texts(".board")).length > 0);
  }

  texts(selector) {
    return this.run((all) => [...document.querySelectorAll(all)].map((it) => it.innerText.trim()), selector);
  }

  resize(width, height) {
    return this.send("Emulation.setDeviceMetricsOverride", { width, height, deviceScaleFactor: 1, mobile: false });
  }

  // Presses the button that has this label or this id, once there is one.
  async press(name) {
    const pressed = (name) => {
      const buttons = [...document.querySelectorAll("button")];
      const button = buttons.findLast((it) => [it.id, it.ariaLabel, it.innerText].includes(name));
      button?.click();
      return button !== undefined;
    };
    await until(() => this.run(pressed, name));
    await this.run(() => new Promise(requestAnimationFrame));
  }

  // Each move is a number and a square, which is counted from 1.
  async play(moves) {
    for (const [number, square] of moves) {
      await this.run((text) => [...document.querySelectorAll(".offer")].find((it) => it.innerText === text).click(), `${number}`);
      await this.press(`square-${square - 1}`);
      await this.press(`Write ${number}`);
    }
  }
}

export async function until(condition) {
  for (const end = Date.now() + 20_000; !(await condition()); await sleep(50)) {
    if (Date.now() > end) throw new Error(`this never came true: ${condition}`);
  }
}

export const gameA = [[54, 1], [66, 2]];
export const gameB = [[54, 1], [66, 25], [61, 2], [65, 3]];
