// Opens the built site in Chromium, for what a page test can't do: set the size of the browser's
// text, turn on high contrast, print, or read colors.
import { spawn } from "node:child_process";
import { once } from "node:events";
import { mkdtemp, readFile, rm } from "node:fs/promises";
import { createServer } from "node:http";
import { tmpdir } from "node:os";
import { extname, join } from "node:path";

const types = { ".html": "text/html", ".js": "text/javascript", ".svg": "image/svg+xml" };

// Gives `steps` a tab, and cleans up after them.
export async function withTab(steps) {
  const server = createServer(async (request, response) => {
    const file = join(process.env.SITE, request.url === "/" ? "index.html" : request.url);
    response.setHeader("content-type", types[extname(file)]).end(await readFile(file));
  });

  await once(server.listen(0, "127.0.0.1"), "listening");
  const profile = await mkdtemp(join(tmpdir(), "browser-"));
  const flags = ["--headless", "--remote-debugging-pipe", "--disable-background-networking"];
  if (process.getuid() === 0) flags.push("--no-sandbox"); // Chromium has no sandbox for root.
  const chromium = spawn(
    process.env.CHROME || process.env.CHROME_PATH || "chromium",
    [...flags, `--user-data-dir=${profile}`],
    { stdio: ["ignore", "ignore", "ignore", "pipe", "pipe"], timeout: 600_000 },
  );

  const call = connect(chromium);
  try {
    const { targetId } = await call("Target.createTarget", { url: "about:blank" });
    const { sessionId } = await call("Target.attachToTarget", { targetId, flatten: true });
    const address = `http://127.0.0.1:${server.address().port}/`;
    await steps(new Tab((method, params) => call(method, params, sessionId), address));
  } finally {
    await Promise.all([once(chromium, "exit"), call("Browser.close")]);
    server.close();
    await rm(profile, { recursive: true, maxRetries: 10 });
  }
}

// The DevTools protocol goes over a pipe as JSON, with a zero byte after each message.
function connect(chromium) {
  const waiting = [];
  let unfinished = "";
  chromium.stdio[4].setEncoding("utf8").on("data", text => {
    const messages = (unfinished + text).split("\0");
    unfinished = messages.pop();
    for (const reply of messages.map(message => JSON.parse(message))) waiting[reply.id]?.(reply);
  });

  return async (method, params, sessionId) => {
    const id = waiting.length;
    chromium.stdio[3].write(JSON.stringify({ id, method, params, sessionId }) + "\0");
    const { result, error } = await new Promise(resolve => waiting.push(resolve));
    const failure = error ?? result.exceptionDetails;
    if (failure) throw new Error(`${method}: ${JSON.stringify(failure)}`);
    return result;
  };
}

class Tab {
  constructor(call, address) {
    Object.assign(this, { call, address });
  }

  // Loads the page afresh, in the "light" or the "dark" look. `text` is the size of the browser's.
  async open({ look = "light", width, height = 800, text = 16, touch = false, contrast, media }) {
    const screen = { width, height, deviceScaleFactor: 1, mobile: false };
    const features = [
      { name: "prefers-color-scheme", value: look },
      { name: "forced-colors", value: contrast ? "active" : "none" },
    ];

    await this.call("Emulation.setDeviceMetricsOverride", screen);
    await this.call("Emulation.setEmulatedMedia", { features, media });
    await this.call("Emulation.setTouchEmulationEnabled", { enabled: touch });
    await this.call("Page.setFontSizes", { fontSizes: { standard: text } });
    await this.call("Page.navigate", { url: this.address });
    await this.run(async () => {
      while (!document.querySelector("#ending")) await new Promise(requestAnimationFrame);
    });
  }

  // Runs a function in the page.
  async run(code, ...args) {
    const expression = `(${code})(...${JSON.stringify(args)})`;
    const options = { expression, awaitPromise: true, returnByValue: true };
    return (await this.call("Runtime.evaluate", options)).result.value;
  }

  click(selector) {
    return this.run(selector => document.querySelector(selector).click(), selector);
  }

  async press(key) {
    const windowsVirtualKeyCode = { Tab: 9, " ": 32, ArrowUp: 38, ArrowDown: 40 }[key];
    for (const type of ["keyDown", "keyUp"]) {
      await this.call("Input.dispatchKeyEvent", { type, key, windowsVirtualKeyCode });
    }
  }

  // Presses Tab, and gives the name of the control that it reaches, or null after the last one.
  async nextControl() {
    await this.press("Tab");
    return this.run(() => {
      const control = document.activeElement;
      if (control === document.body) return null;
      return control.ariaLabel ?? (control.labels?.[0] ?? control).textContent;
    });
  }

  // Waits for the page to be drawn, and skips to the end of whatever is moving.
  settle() {
    return this.run(async () => {
      await new Promise(requestAnimationFrame);
      document.getAnimations().forEach(animation => animation.finish());
    });
  }

  async picture(clip) {
    await this.settle();
    return (await this.call("Page.captureScreenshot", { clip })).data;
  }
}
