// Opens the built site in Chromium, for the settings that test_tabs doesn't have: the browser's
// font size, and forced colors.
import { spawn } from "node:child_process";
import { once } from "node:events";
import { mkdtemp, readFile, rm } from "node:fs/promises";
import { createServer } from "node:http";
import { tmpdir } from "node:os";
import { extname, join } from "node:path";
import { setTimeout as sleep } from "node:timers/promises";
import { Picture } from "./picture.mjs";

const types = { ".html": "text/html", ".js": "text/javascript", ".svg": "image/svg+xml" };

async function serve(request, response) {
  const path = new URL(request.url, "http://site").pathname.replace(/\/$/, "/index.html");
  const body = await readFile(join(process.env.SITE, path)).catch(() => null);
  response.writeHead(body ? 200 : 404, { "content-type": types[extname(path)] ?? "text/plain" });
  response.end(body);
}

// Gives a function that sends one DevTools command, and waits for its result.
function connect(browser) {
  const waiting = new Map();
  let sent = 0, unread = "";
  browser.stdio[4].setEncoding("utf8").on("data", (text) => {
    const messages = (unread + text).split("\0");
    unread = messages.pop();
    for (const reply of messages.map((message) => JSON.parse(message))) {
      waiting.get(reply.id)?.(reply);
    }
  });

  return (method, params = {}, sessionId) => new Promise((resolve, reject) => {
    waiting.set(++sent, ({ result, error }) => {
      if (error) reject(new Error(`${method}: ${error.message}`)); else resolve(result);
    });
    browser.stdio[3].write(JSON.stringify({ id: sent, method, params, sessionId }) + "\0");
  });
}

class Tab {
  constructor(send, origin) { Object.assign(this, { send, origin }); }

  // Runs a function in the page.
  async run(code, ...values) {
    const { result, exceptionDetails } = await this.send("Runtime.evaluate", {
      expression: `(${code})(...${JSON.stringify(values)})`,
      awaitPromise: true,
      returnByValue: true,
    });
    if (exceptionDetails) throw new Error(exceptionDetails.exception.description);
    return result.value;
  }

  async until(condition, ...values) {
    const deadline = Date.now() + 60_000;
    while (!await this.run(condition, ...values)) {
      if (Date.now() > deadline) throw new Error(`this never came true: ${condition} ${values}`);
      await sleep(20);
    }
  }

  async play(target, words, bestWords = "") {
    const notes = { words: words.split(" "), best_words: bestWords.split(" ") };
    await this.send("Page.navigate", { url: `${this.origin}/icon.svg` });
    await this.until(() => location.pathname == "/icon.svg");
    await this.run((save) => localStorage.setItem("progress", JSON.stringify(save)), {
      by_target: { [target]: notes },
    });
    await this.send("Page.navigate", { url: `${this.origin}/?say=${target}` });
    await this.until(() => document.querySelector(".tray .letters") != null);
  }

  async click(label) {
    await this.until((label) => {
      const button = [...document.querySelectorAll("button:enabled")]
        .find((button) => (button.ariaLabel ?? button.textContent) == label);
      button?.click();
      return button != null;
    }, label);
  }

  async typePage() {
    await this.click("Type one page");
    await this.until(() => document.querySelector(".typist.typing") != null);
    await this.until(() => document.querySelector(".typist.typing") == null);
  }

  resize(width, height = 800) {
    return this.send("Emulation.setDeviceMetricsOverride", {
      width, height, deviceScaleFactor: 1, mobile: false,
    });
  }

  setFontSize(standard) { return this.send("Page.setFontSizes", { fontSizes: { standard } }); }

  // Motion is reduced too, so that nothing moves between two pictures.
  forceColors(scheme) {
    const features = [
      { name: "forced-colors", value: "active" },
      { name: "prefers-color-scheme", value: scheme },
      { name: "prefers-reduced-motion", value: "reduce" },
    ];
    return this.send("Emulation.setEmulatedMedia", { features });
  }

  async picture() {
    await this.run(() => document.getAnimations().forEach((animation) => animation.cancel()));
    const { data } = await this.send("Page.captureScreenshot", { optimizeForSpeed: true });
    return new Picture(Buffer.from(data, "base64"));
  }
}

// The monkey types the same pages on every run, so that a failure repeats.
function fixRandomBytes() {
  let state = 1;
  crypto.getRandomValues = (bytes) => {
    for (const at of bytes.keys()) bytes[at] = state = state * 48271 % 2147483647;
    return bytes;
  };
}

export async function withTab(steps) {
  const server = createServer(serve).listen(0, "127.0.0.1");
  const profile = await mkdtemp(join(tmpdir(), "monkey-"));
  const flags = ["--headless", "--remote-debugging-pipe", `--user-data-dir=${profile}`];
  if (process.env.STET_NO_BROWSER_SANDBOX == "1") flags.push("--no-sandbox");
  const browser = spawn(process.env.CHROME_PATH ?? process.env.CHROME ?? "chromium", flags, {
    stdio: ["ignore", "ignore", "ignore", "pipe", "pipe"],
  });

  const ended = once(browser, "exit");
  try {
    const send = connect(browser);
    const { targetId } = await send("Target.createTarget", { url: "about:blank" });
    const { sessionId } = await send("Target.attachToTarget", { targetId, flatten: true });
    const origin = `http://127.0.0.1:${server.address().port}`;
    const tab = new Tab((method, params) => send(method, params, sessionId), origin);
    await tab.send("Page.enable");
    await tab.send("Page.addScriptToEvaluateOnNewDocument", { source: `(${fixRandomBytes})()` });
    await steps(tab);
  } finally {
    browser.kill();
    await ended;
    server.close();
    await rm(profile, { recursive: true, maxRetries: 10 });
  }
}

// A script goes on after a failure, so that it lists them all.
export function expect(isTrue, failure) {
  if (isTrue) return;
  console.error(`failed: ${failure}`);
  process.exitCode = 1;
}
